// What a run calls its pictures, and so which files it takes for an earlier run's.
import file_trees

pub type Kind = frame | folds

// The option that names a folder, --out or --folds. One that both name is `out`.
pub type Role = out | folds

pub fn file_name(kind: Kind, number: Int) -> Text {
  require 0 <= number <= 9999
  claim looks_like_output(result.bytes)

  "{kind.name}-{number.zero_pad(4)}.png"
}

// No two pictures share a name.
pub proof fn names_differ(kind: Kind, number: Int, other_kind: Kind, other_number: Int) {
  require 0 <= number <= 9999, 0 <= other_number <= 9999
  require kind != other_kind or number != other_number
  claim file_name(kind, number) != file_name(other_kind, other_number)
}

fn is_output_name(name: [u8]) -> Bool {
  claim result == looks_like_output(name)

  (name.starts_with("frame-") or name.starts_with("folds-"))
    and name.size == 14
    and name.ends_with(".png")
    and name[6..10].all(byte => byte.is_digit())
}

// frame-NNNN.png or folds-NNNN.png
pub spec fn looks_like_output(name: [u8]) -> Bool {
  name.size == 14
    and (name[..6] == "frame-".bytes or name[..6] == "folds-".bytes)
    and (every i in 6..10 { '0' <= name[i] <= '9' })
    and name[10..] == ".png".bytes
}

// Whether a folder's files of this name are taken for an earlier run's.
pub fn Role.owns(self, name: [u8]) -> Bool {
  is_output_name(name) and (self is :out or name.starts_with("folds-"))
}

// A picture is written to a hidden file first, which stays if the run is killed.
pub fn Role.owns_unfinished(self, name: [u8]) -> Bool {
  name.size > 16
    and name[0] == '.'
    and @owns(name[1..15])
    and name[15] == '.'
    and file_trees.is_unfinished(name)
}

// Such as .frame-0001.png.7d8b860bdca7eb27.saving~
pub spec fn looks_unfinished(name: [u8]) -> Bool {
  name.size > 16
    and name[0] == '.'
    and looks_like_output(name[1..15])
    and name[15] == '.'
    and file_trees.is_unfinished(name)
}

// Of a name that's an output's, whether it's finished or not.
pub spec fn is_of_folds(name: [u8]) -> Bool {
  name.starts_with("folds-") or name.starts_with(".folds-")
}
