// Finds past results that may belong to one of the job's materials, but for their accents.

import unicode
import ./history { PastResult }
import ./input { key }
import ./job { Job }

// Whether the row's material isn't in the job, but is one that is with all its accents dropped, or
// the other way around.
pub spec fn is_in_doubt(past: PastResult, job: Job) -> Bool {
  (every material in job.materials { material.key != past.material.key })
    and any material in job.materials {
      past.material.key == plain(material.key) or plain(past.material.key) == material.key
    }
}

// Takes a name's key, and returns the key that it would have if it were typed with no accents.
fn plain(name_key: Str) -> Text {
  var letters = ""
  for c in unicode.nfd(name_key).chars {
    match c {
      '\u{300}'..='\u{36f}' => {}
      'đ' => letters.push('d')
      else => letters.push_char(c)
    }
  }

  key(letters)
}
