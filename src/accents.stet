// Finds names that may be one, but for their accents: a past result's material and one of the
// job's, or two products.

import unicode
import ./history { Finding, PastResult }
import ./input { File, Place }
import ./job { Job, Product }
import ./names { key }

// Fails at the first row that's in doubt. Nobody can be sure whether it's for the job's material,
// so it can be neither counted nor skipped.
pub fn check(file: File, findings: [Finding], job: Job) {
  claim fails == any finding in findings { is_in_doubt(finding.row, job) }

  // Each of these has the name of the first material with that key.
  var by_key = Map<Text, Text>(), by_plain_key = Map<Text, Text>()
  for at, material in job.materials {
    invariant every done in job.materials[..at] {
      by_key.has(done.key) and by_plain_key.has(plain(done.key))
    }

    invariant every name, _ in by_key {
      any each in job.materials { each.key == name }
    }

    invariant every name, _ in by_plain_key {
      any each in job.materials { plain(each.key) == name }
    }

    _ = by_key.get_or_insert(material.key, material.name)
    _ = by_plain_key.get_or_insert(plain(material.key), material.name)
  }

  for finding in findings {
    name = finding.row.material
    if by_key.has(name.key) { continue }
    listed = by_plain_key.get(name.key) else by_key.get(plain(name.key)) else continue
    fail Place { file, line: finding.row.line }.problem(
      "{name.typed} isn't in the job, but differs from its {listed} only by accents"
    )
  }
}

// Whether the row's material isn't in the job, but is one that is with all its accents dropped, or
// the other way around.
pub spec fn is_in_doubt(past: PastResult, job: Job) -> Bool {
  (every material in job.materials { material.key != past.material.key })
    and any material in job.materials {
      past.material.key == plain(material.key) or plain(past.material.key) == material.key
    }
}

// Whether one product's name is another's with all its accents dropped.
pub spec fn has_twins(products: [Product]) -> Bool {
  any accented in products {
    any bare in products {
      key(bare.name) != key(accented.name) and key(bare.name) == plain(key(accented.name))
    }
  }
}

// Takes a name's key, and returns the key that it would have if it were typed with no accents.
pub fn plain(name_key: Str) -> Text {
  var letters = ""
  for c in unicode.nfd(name_key).chars {
    match c {
      '\u{300}'..='\u{36f}' => {}
      'đ' => letters.push('d')
      else => letters.push_char(c)
    }
  }

  key(letters)
}
