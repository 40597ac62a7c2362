// The one rule that decides whether a folder's name may leave a path.
import ./names

pub table Reason | note: Str {
  wrapper        | "a wrapper, unwrapped"
  repeat         | "repeats the name above, unwrapped"
  only_litter    | "holds no real files, removed"
}

// What's known of a folder once everything below it has been tidied.
pub data Facts {
  name: Str,
  parent_name: Str,
  is_empty: Bool,    // apart from litter
  downloaded: Str?,  // the name of the folder inside it, if it's a numbered download
  has_folders_beside: Bool,
  mirrors_a_folder: Bool,  // it's below __MACOSX, and the folder that it's named after exists
}

spec fn has_year(name: Str) -> Bool {
  any at in 3..name.size {
    name[at - 3] is '1' | '2'
      and name[at - 2] is '0'..='9'
      and name[at - 1] is '0'..='9'
      and name[at] is '0'..='9'
  }
}

pub fn why_needless(folder: Facts, policy: names.Policy) -> Reason? {
  proved require if folder.downloaded is some(inner) { names.is_numbered(folder.name, inner) }

  spec is_said_inside = folder.downloaded is some(inner) and names.is_numbered(folder.name, inner)
  spec is_said_elsewhere = names.are_alike(folder.name, folder.parent_name)
    or (folder.is_empty and folder.mirrors_a_folder)
    or is_said_inside

  // Whatever is on the lists, a year never goes unless another folder has the same name and years.
  claim if has_year(folder.name) and not is_said_elsewhere { result is none }

  // Nor does a name that's on no list.
  claim if result is not none {
    is_said_elsewhere
      or policy.is_wrapper(folder.name)
      or (folder.is_empty and names.is_label(folder.name))
  }

  // The same, without relying on the code that matches names.
  claim if result is not none {
    names.says_as_much(folder.parent_name, folder.name)
      or (folder.is_empty and folder.mirrors_a_folder)
      or is_said_inside
      or (names.has_no_year(folder.name)
        and (policy.lists_wrapper(names.wording(folder.name))
          or (folder.is_empty and names.lists_label(names.wording(folder.name)))))
  }

  claim if policy.is_wrapper(folder.name) { result is not none }

  is_wrapper = policy.is_wrapper(folder.name)
  is_repeat = names.repeats(folder.name, folder.parent_name)
  if folder.is_empty {
    says_nothing = is_wrapper or is_repeat or folder.mirrors_a_folder or names.is_label(folder.name)
    return if says_nothing { :only_litter } else { none }
  }

  if is_wrapper or folder.downloaded is not none { return :wrapper }

  // Beside Durham/Gateshead, Durham/Durham is a parish in a county, and not a repeat.
  if is_repeat and not folder.has_folders_beside { :repeat } else { none }
}
