import ./fixtures { lead_test }
import ./lab { KindRule }

const header = "product,material,kind,mg_per_toy\n"

fn read_text(text: Str) -> Job {
  var lead = lead_test()
  for kind in ["paint", "pvc"] { lead.kinds[kind] = KindRule { group: none, limits: [90] } }
  read(File { name: "job.csv", text }, [lead])
}

fn refusal(text: Str) -> Text {
  _ = read_text(text) catch problem { return "{problem}" }
  "accepted"
}

test "a material that products share is one material with several sources" {
  job = read_text("{header}Car,Tyre,PVC,900\nDuck,Red,paint,2.5\nCar,Red,paint,40\n")
  expect job.products == [Product { name: Spelling("Car") }, Product { name: Spelling("Duck") }]
  expect job.materials.map(material => material.name.typed) == ["Tyre", "Red"]
  expect job.materials[1].sources
    == [Source { product: 0, per_toy: 40 }, Source { product: 1, per_toy: 2.5 }]
}

test "names match whatever their case, spaces at the ends or way of typing accents" {
  job = read_text("{header}Xe,Sơn đỏ,paint,1\nVịt, SO\u{31b}N ĐO\u{309} ,Paint,2\n")
  expect job.materials.size == 1 and job.materials[0].name.typed == "Sơn đỏ"
}

test "names that look different are different materials" {
  job = read_text(
    "{header}Xe,Sơn đỏ,paint,1\nXe,{each("Son đỏ", "Sơn đô", "Sơnđỏ", "Sơn đỏ 2")},paint,2\n"
  )
  expect job.materials.size == 2
}

test "a Vietnamese spreadsheet's file is read, with its decimal commas" {
  job = read_text("\u{feff}Kind;Product;Note;Material;MG_per_toy\r\npaint;Xe;x;Đỏ;2,5\r\n;;;;\r\n")
  expect job.materials[0].sources[0].per_toy == 2.5
}

test "a number that could be misread is refused" {
  expect refusal("product;material;kind;mg_per_toy\nXe;Đỏ;paint;1.500\n")
    == "job.csv, line 2: mg_per_toy has a point, but its decimal mark should be a comma"
  expect refusal("{header}Car,Red,paint,\"1,500\"\n")
    == "job.csv, line 2: mg_per_toy must be a number with at most 1 decimal places"
  expect refusal("{header}Car,Red,paint,1,5\n")
    == "job.csv, line 2: a row has a different number of cells than the header"
}

test "a mass has to be positive, and one that the balance can show" {
  expect refusal("{header}Car,Red,paint,0\n")
    == "job.csv, line 2: mg_per_toy must be 0.1 to 1000000000"
  expect refusal("{header}Car,Red,paint,1.25\n")
    == "job.csv, line 2: mg_per_toy must be a number with at most 1 decimal places"
  expect refusal("{header}Car,Red,paint,\n")
    == "job.csv, line 2: mg_per_toy is empty, but must be a number with at most 1 decimal places"
}

test "an incomplete or contradictory job is refused" {
  expect refusal("") == "job.csv: the header has no column product"
  expect refusal(header) == "job.csv: there are no materials"
  expect refusal("{header}Car, ,paint,1\n") == "job.csv, line 2: material can't be blank"
  expect refusal("{header}Car,\u{200b},paint,1\n") == "job.csv, line 2: material can't be blank"
  expect refusal("{header}Car,Red,pant,1\n")
    == "job.csv, line 2: no test is required of the kind pant"
  expect refusal("{header}Car,Red,paint,1\ncar,red,paint,2\n")
    == "job.csv, line 3: red is listed twice for car"
  expect refusal("{header}Car,Red,paint,1\nDuck,Red,PVC,2\n")
    == "job.csv, line 3: Red is PVC here, but paint in an earlier row"
}
