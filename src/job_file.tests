import ./fixtures { lead_test }
import ./lab { KindRule }

const header = "product,material,kind,mg_per_toy\n"

fn read_text(text: Str) -> Job {
  var lead = lead_test()
  for kind in ["paint", "pvc"] { lead.kinds[kind] = KindRule { group: none, limits: [90] } }
  read(File { name: "job.csv", text }, [lead])
}

fn refusal(text: Str) -> Text {
  _ = read_text(text) catch problem { return "{problem}" }
  "accepted"
}

test "a material that products share is one material with several sources" {
  job = read_text("{header}Car,Tyre,PVC,900\nDuck,Red,paint,2.5\nCar,Red,paint,40\n")
  expect job.products == [Product { name: "Car" }, Product { name: "Duck" }]
  expect job.materials.map(material => material.name) == ["Tyre", "Red"]
  expect job.materials[1].sources
    == [Source { product: 0, per_toy: 40 }, Source { product: 1, per_toy: 2.5 }]
}

test "names match whatever their case, spaces at the ends or way of typing accents" {
  job = read_text("{header}Xe,Sơn đỏ,paint,1\nVịt, SO\u{31b}N ĐO\u{309} ,Paint,2\n")
  expect job.materials.size == 1 and job.materials[0].name == "Sơn đỏ"
}

test "names that look different are different materials" {
  job = read_text(
    "{header}Xe,Sơn đỏ,paint,1\nXe,{each("Son đỏ", "Sơn đô", "Sơnđỏ", "Sơn đỏ 2")},paint,2\n"
  )
  expect job.materials.size == 2
}

test "a Vietnamese spreadsheet's file is read, with its decimal commas" {
  job = read_text("\u{feff}Kind;Product;Note;Material;MG_per_toy\r\npaint;Xe;x;Đỏ;2,5\r\n;;;;\r\n")
  expect job.materials[0].sources[0].per_toy == 2.5
}

test "a number that could be misread is refused" {
  expect refusal("product;material;kind;mg_per_toy\nXe;Đỏ;paint;1.500\n")
    == "job.csv, line 2: mg_per_toy has a point, but its decimal mark should be a comma"
  expect refusal("{header}Car,Red,paint,\"1,500\"\n")
    == "job.csv, line 2: mg_per_toy must be a number with at most 1 decimal places"
  expect refusal("{header}Car,Red,paint,1,5\n")
    == "job.csv, line 2: a row has a different number of cells than the header"
}

test "a mass has to be positive, and one that the balance can show" {
  expect refusal("{header}Car,Red,paint,0\n")
    == "job.csv, line 2: mg_per_toy must be 0.1 to 1000000000"
  expect refusal("{header}Car,Red,paint,1.25\n")
    == "job.csv, line 2: mg_per_toy must be a number with at most 1 decimal places"
  expect refusal("{header}Car,Red,paint,\n")
    == "job.csv, line 2: mg_per_toy is empty, but must be a number with at most 1 decimal places"
}

test "an incomplete or contradictory job is refused" {
  expect refusal("") == "job.csv: the header has no column product"
  expect refusal(header) == "job.csv: there are no materials"
  expect refusal("{header}Car, ,paint,1\n") == "job.csv, line 2: material can't be blank"
  expect refusal("{header}Car,\u{200b},paint,1\n") == "job.csv, line 2: material can't be blank"
  expect refusal("{header}Car,Red,pant,1\n")
    == "job.csv, line 2: no test is required of the kind pant"
  expect refusal("{header}Car,Red,paint,1\ncar,red,paint,2\n")
    == "job.csv, line 3: red is listed twice for car"
  expect refusal("{header}Car,Red,paint,1\nDuck,Red,PVC,2\n")
    == "job.csv, line 3: Red is PVC here, but paint in an earlier row"
}

// ## Toys on hand

const counted_header = "product,material,kind,mg_per_toy,toys_on_hand\n"

fn on_hand_in(text: Str) -> List<OnHand?> { read_text(text).products.map(each => each.on_hand) }

test "a number on hand may be on any or all of its product's rows" {
  (first, last) = each(("5", ""), ("", "5"), ("5", "5"), (" 5\u{a0}", "05"))
  rows = "Car,Red,paint,1,{first}\nDuck,Red,paint,1,\nBall,Red,paint,1,0\nCAR,Tyre,PVC,1,{last}\n"
  expect on_hand_in("{counted_header}{rows}") == [5, none, 0]
}

test "a column of blanks is like no column" {
  blank = each("", " ", "\u{a0}", "\u{200b}")
  expect read_text("{counted_header}Car,Red,paint,1,{blank}\n")
    == read_text("{header}Car,Red,paint,1\n")
}

test "the column is found wherever it is, and whatever its case" {
  text = "\u{feff}Toys_On_Hand ;product;material;kind;mg_per_toy\r\n1000000;Xe;Đỏ;paint;2,5\r\n"
  expect on_hand_in(text) == [1_000_000]
}

test "anything but a whole number from 0 to 1000000 is refused" {
  cell = each(
    "2.5",
    "2,5",
    "5.0",
    "1.000",
    "1,000",
    "1 000",
    "1_000",
    "1e3",
    "5²",
    "5|",
    "5\n6",
    "-1",
    "+5",
    "-",
    "ND",
    "5 toys",
    "1000001",
    "99999999999999999999",
  )
  text = "{counted_header}Xe đua,Sơn đỏ,paint,100,\nXe đua,Sơn xanh,paint,100,\"{cell}\"\n"
  expect refusal(text)
    == "job.csv, line 3: toys_on_hand must be a whole number from 0 to 1000000, in digits only"
}

test "a number that differs from an earlier one for its product is refused" {
  rows = "Xe đua,Sơn đỏ,paint,100,8\nVịt tắm,Sơn đỏ,paint,40,9\nxe đua,Sơn xanh,paint,100,9\n"
  expect refusal("{counted_header}{rows}")
    == "job.csv, line 4: xe đua has 9 on hand here, but 8 in an earlier row"
  expect refusal("{counted_header}Car,Red,paint,1,0\nCar,Tyre,PVC,1,\nCar,Blue,paint,1,1\n")
    == "job.csv, line 4: Car has 1 on hand here, but 0 in an earlier row"
}
