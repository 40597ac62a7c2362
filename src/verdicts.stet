// The one rule that decides whether a folder's name may leave a path.
import ./names

pub table Reason | note: Str {
  wrapper        | "a wrapper, unwrapped"
  repeat         | "repeats the name above, unwrapped"
  only_litter    | "holds no real files, removed"
}

// What's known of a folder once everything below it has been tidied.
pub data Facts {
  name: Str,
  parent_name: Str,
  is_empty: Bool,    // apart from litter
  downloaded: Str?,  // the name of the folder inside it, if it's a numbered download
  has_folders_beside: Bool,
  mirrors_a_folder: Bool,  // it's below __MACOSX, and the folder that it's named after exists
}

pub fn why_needless(folder: Facts, policy: names.Policy) -> Reason? {
  proved require if folder.downloaded is some(inner) { names.is_numbered(folder.name, inner) }

  spec is_said_elsewhere = names.says_as_much(folder.parent_name, folder.name)
    or (folder.is_empty and folder.mirrors_a_folder)
    or (folder.downloaded is some(inner) and names.is_numbered(folder.name, inner))

  // Unless another folder has the same name and years, a name goes only if it's on a list and has
  // no year. This doesn't rely on the code that matches names.
  claim if result is not none and not is_said_elsewhere {
    names.has_no_year(folder.name)
      and (policy.lists_wrapper(names.wording(folder.name))
        or (folder.is_empty and names.lists_label(names.wording(folder.name))))
  }

  // That code has to agree, and it also keeps a name with two digits in a row, such as "Export 51".
  claim if result is not none and not is_said_elsewhere {
    policy.is_wrapper(folder.name) or (folder.is_empty and names.is_label(folder.name))
  }

  claim if policy.is_wrapper(folder.name) { result is not none }

  is_wrapper = policy.is_wrapper(folder.name)
  is_repeat = names.repeats(folder.name, folder.parent_name)
  if folder.is_empty {
    says_nothing = is_wrapper or is_repeat or folder.mirrors_a_folder or names.is_label(folder.name)
    return if says_nothing { :only_litter } else { none }
  }

  if is_wrapper or folder.downloaded is not none { return :wrapper }

  // Beside Durham/Gateshead, Durham/Durham is a parish in a county, and not a repeat.
  if is_repeat and not folder.has_folders_beside { :repeat } else { none }
}
