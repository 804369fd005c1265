// Finds names that may be one, but for their accents: a past result's material and one of the
// job's, or two products.

import unicode
import ./history { Finding, PastResult }
import ./input { File, Place }
import ./job { Job, Product }
import ./names { Spelling, key }

// A list of names, which can be looked up with or without their accents. Each Map has the position
// of the first name with that key.
pub type Index {
  pub readonly names: List<Spelling> = [],
  by_key: Map<Text, Size> = Map(),
  by_plain_key: Map<Text, Size> = Map(),
}
  claim every name in @names { @by_key.has(name.key) and @by_plain_key.has(plain(name.key)) }
  claim every name_key, at in @by_key { at < @names.size and @names[at].key == name_key }
  claim every plain_key, at in @by_plain_key {
    at < @names.size and plain(@names[at].key) == plain_key
  }

// A `twin` is the name with all its accents dropped, or the other way around.
pub type Match = same(Size) | twin(Size) | unknown

pub fn Index.new() -> Index { Index {} }

// Returns the name's position.
pub fn Index.add(edit self, name: Spelling) -> Size {
  claim @names == old @names + [name] and result == old @names.size

  position = @names.size
  @names.push(name)
  _ = @by_key.get_or_insert(name.key, position)
  _ = @by_plain_key.get_or_insert(plain(name.key), position)
  position
}

// Only looks for a twin if the name itself isn't there.
pub fn Index.find(self, name: Spelling) -> Match {
  claim (result is :same(_)) == any listed in @names { listed.key == name.key }
  claim (result is :unknown) == every listed in @names {
    listed.key != name.key and plain(listed.key) != name.key and listed.key != plain(name.key)
  }

  if @by_key.get(name.key) is some(at) { return :same(at) }
  :twin(@by_plain_key.get(name.key) else @by_key.get(plain(name.key)) else return :unknown)
}

// Fails at the first row that's in doubt. Nobody can be sure whether it's for the job's material,
// so it can be neither counted nor skipped.
pub fn check(file: File, findings: [Finding], job: Job) {
  claim fails == any finding in findings { is_in_doubt(finding.row, job) }

  var materials = Index()
  for at, material in job.materials {
    invariant materials.names.size == at
      and every done in 0..at { materials.names[done] == job.materials[done].name }

    _ = materials.add(material.name)
  }

  for finding in findings {
    name = finding.row.material
    :twin(at) = materials.find(name) else continue
    fail Place { file, line: finding.row.line }.problem(
      "{name.typed} isn't in the job, but differs from its {materials.names[at].typed} only by accents"
    )
  }
}

// Whether the row's material isn't in the job, but is one that is with all its accents dropped, or
// the other way around.
pub spec fn is_in_doubt(past: PastResult, job: Job) -> Bool {
  (every material in job.materials { material.name.key != past.material.key })
    and any material in job.materials {
      past.material.key == plain(material.name.key) or plain(past.material.key) == material.name.key
    }
}

// Whether one product's name is another's with all its accents dropped.
pub spec fn has_twins(products: [Product]) -> Bool {
  any accented in products {
    any bare in products {
      bare.name.key != accented.name.key and bare.name.key == plain(accented.name.key)
    }
  }
}

// The same of the names in an Index.
pub spec fn Index.has_twins(self) -> Bool {
  any accented in @names {
    any bare in @names { bare.key != accented.key and bare.key == plain(accented.key) }
  }
}

// Takes a name's key, and returns the key that it would have if it were typed with no accents.
pub fn plain(name_key: Str) -> Text {
  var letters = ""
  for c in unicode.nfd(name_key).chars {
    match c {
      '\u{300}'..='\u{36f}' => {}
      'đ' => letters.push('d')
      else => letters.push_char(c)
    }
  }

  key(letters)
}
