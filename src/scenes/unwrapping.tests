// Which folders go and which stay, on chosen trees and on generated ones.
import file_details
import io
import server/scenarios { main_host, run_command, write_file }
import ../drawings { Batches, Drawing }
import ../layouts
import ../main {
  act_as_nfs, add_symlink, approved, as_sent, done, entries, files, mac_data, names_in, on_host,
  outline_in, set_mode, stat_of, with_inbox,
}
import ../names
import ../samples { Words, paths_of }
import ../trees

test "lifting a child that shares its wrapper's name loses nothing" with scenarios {
  with_inbox(["Ashby/Ashby/Ashby", "Export/Export", "Export/Export (unwrapped 1)"], () => {
    expect run_command(approved()) == done
    expect files() == [
      "Ashby/Ashby=Ashby/Ashby/Ashby",
      "Export (unwrapped 1)=Export/Export (unwrapped 1)",
      "Export=Export/Export",
    ]
  })
}

test "a repeat with the longest name can still step aside" with scenarios {
  long = "\u{e9}".repeat(127) + "s"
  with_inbox(["{long}/{long}/{long}"], () => {
    expect run_command(approved()) == done
    expect files() == ["{long}/{long}={long}/{long}/{long}"]
  })
}

test "mounts, hidden folders and those on --keep are shielded" with scenarios {
  with_inbox([".git/tmp/a", "Export/Temp/a", "Files/a"], () => {
    main_host().edit_disk(disk => disk.mount("inbox/Export/Temp"))
    shown = run_command("preview inbox --keep files").stdout
    expect shown.contains(".git/  [kept: it's a hidden folder]")
    expect shown.contains("Export/  [kept: something in it can't be moved]")
    expect shown.contains("Temp/  [kept: another disk is mounted here]")
    expect shown.contains("Files/  [kept: you asked to keep it]")
  })
}

test "a wrapper that only the committee's group may open stays" with scenarios {
  with_inbox(["Members/Export/a"], () => {
    for folder in ["Members", "Members/Export"] { set_mode(folder, 0o750) }
    on_host(() => file_details.chown("inbox/Members/Export", none, 7))
    applied = run_command("apply inbox", input: "y\n")
    expect files() == as_sent(["Members/Export/a"])
    expect applied.stdout.contains("Export/  [kept: it's more private than the folder above]")
  })
}

test "a cleanup works on a disk that can't swap or refuse to replace, as NFS can't" with scenarios {
  with_inbox(["Export/Export"], () => {
    write_file("inbox/i.md", "[a](Export/Export)")
    act_as_nfs()
    expect run_command(approved()) == done
    expect files() == ["Export=Export/Export", "i.md=[a](Export)"]
  })
}

fn options_for(joins: Bool, merges: Bool) -> Text {
  "{if joins { "--join" } else { "" }} {if merges { "--merge" } else { "" }}"
}

test "the disk ends up as the layout says" (drawn: List<Words>, joins: Bool) with scenarios {
  merges = each(false, true)
  tree = samples.tree_of(paths_of(drawn))
  layout = layouts.Layout(tree, names.Policy { joins, merges })
  var expected = List<Text>()
  for id: trees.Id, node in tree.nodes {
    if node.kind is :folder or not layout.survives(id) { continue }
    expected.push("{layout.path(id)}={tree.path(id)}")
  }

  with_inbox(paths_of(drawn), () => {
    applied = run_command("apply inbox --all {options_for(joins, merges)}", input: "y\n")
    expect applied.exit_code == 0 and files() == expected.sorted()

    again = run_command("preview inbox --all").stdout
    expect outline_in(again, "Before") == outline_in(applied.stdout, "After")
    if not joins { expect again.ends_with("Nothing to change.\n") }
  })
}

// The scene gets the options that shield the folders which are kept on request.
fn with_tree(tree: trees.Tree, scene: fn(Str)) {
  with_inbox([], () => {
    var options = ""
    for id: trees.Id, node in tree.nodes {
      path = tree.path(id)
      if node.kind is not :folder {
        write_file("inbox/{path}", if node.kind is :litter { mac_data } else { path })
      } else if node.shield == :mounted {
        main_host().edit_disk(disk => disk.mount("inbox/{path}"))
      } else if id != tree.top() {
        main_host().edit_disk(disk => { disk.folders["inbox/{path}"] = true })
      }
    }

    for id: trees.Id, node in tree.nodes {
      if node.shield == :on_request { options.add(" --keep {node.name}") }
      if node.shield == :private { set_mode(tree.path(id), 0o700) }
      if node.shield == :read_only { set_mode(tree.path(id), 0o555) }
    }

    scene(options)
  })
}

// A symbolic link, in one of a tree's folders, that takes these turns from there. With more, three
// links could need more than the 40 that Linux follows in one path.
data Wander { folder: u8, turns: [u8; 5] }

data Symlink { name: Text, route: List<Text>, reached: io.Stat }

// It may leave the inbox, and pass through earlier links.
fn Wander.add_to(self, tree: trees.Tree, name: Str) -> Symlink {
  var id = trees.Id.at(tree.nodes, Int(@folder) % tree.nodes.size)
  while not can_be_relinked_in(tree, id) { id = tree.nodes[id].parent else panic("the top can") }

  var route: List<Text> = ["."]
  for turn in @turns {
    here = trees.below(tree.path(id), route.join("/"))
    if stat_of(here)?.kind != :folder { break }

    listed = names_in(here)
    ways = if listed.has("inbox") { listed } else { listed + [".."] }
    route.push(ways[Int(turn) % ways.size])
  }

  path = trees.below(tree.path(id), name)
  add_symlink(path, route.join("/"))
  Symlink { name, route, reached: stat_of(path) else panic("it went by listed names") }
}

fn can_be_relinked_in(tree: trees.Tree, id: trees.Id) -> Bool {
  node = tree.nodes[id]
  node.kind is :folder
    and node.shield is not some(:read_only | :mounted)
    and (node.parent.map(parent => can_be_relinked_in(tree, parent)) else true)
}

fn expect_as_outlined(paths: [Text], wanders: [Wander], chosen: Str) {
  tree = drawings.shielded_tree_of(paths)
  with_tree(tree, keeps => {
    symlinks = List.filled_by(wanders.size, at => wanders[at].add_to(tree, "link {at}"))
    sent = entries()
    options = "--all {keeps} {chosen}"
    applied = run_command("apply inbox {options}", input: "y\n")
    expect applied.exit_code == 0
    expect outline_in(run_command("preview inbox {options}").stdout, "Before")
      == outline_in(applied.stdout, "After")

    left = entries()
    for file in sent.filter(entry => entry.stat.kind is :file) {
      is_litter = file.name.ends_with("Thumbs.db") or file.name.ends_with("._a")
      expect is_litter or left.any(entry => entry.stat == file.stat)
    }

    var warned = Set<Text>()
    for Symlink { name, route, reached: before } in symlinks {
      link = left.first_where(entry => entry.name.ends_with(name)) else panic("a link was lost")
      if applied.stdout.contains("{name}  [its links may break")
          or route.any(part => warned.has(part)) {
        // There's only one folder beside the inbox, and one name for a mount.
        expect symlinks.any(other => other.route.has("data") or other.route.has("Archive"))
        warned.add(name)
        continue
      }

      after = stat_of(link.name) else panic("a link leads nowhere")
      is_gone = before.kind is :folder and not left.any(entry => entry.stat.is_same_file(before))
      expect if is_gone { after.kind is :folder } else { after.is_same_file(before) }
    }
  })
}

test "a drawn tree ends up as its outline says, and each link leads where it did" (
  drawing: Drawing,
  wanders: [Wander; 3],
  joins: Bool,
) with scenarios {
  expect_as_outlined(drawing.paths(), wanders, options_for(joins, merges: false))
}

test "merged batches end up as their outline says, and each link leads where it did" (
  batches: Batches,
  wanders: [Wander; 3],
  joins: Bool,
) with scenarios {
  expect_as_outlined(batches.paths(), wanders, options_for(joins, merges: true))
}

test "numbered downloads end up as their outline says, and each link leads where it did" (
  batches: Batches,
  wanders: [Wander; 3],
  joins: Bool,
  merges: Bool,
) with scenarios {
  expect_as_outlined(batches.numbered_paths(), wanders, options_for(joins, merges))
}
