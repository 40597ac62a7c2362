// Writes the new version of each holder of links into the work folder. That's done before anything
// moves, so a full disk stops the run while there's still nothing to finish.
import io
import system
import unix
import ./adjustments { Rewrite }
import ./digests
import ./holders
import ./plans
import ./trees { Tree }

pub fn write_all(top: io.Folder, tree: Tree, rewrites: [Rewrite]) {
  for number, rewrite in rewrites {
    path = tree.path(rewrite.holder)
    contents = holders.contents_at(top, path) else fail top.error(path, :changed)
    if digests.of(contents) != rewrite.before { fail top.error(path, :changed) }

    edited = adjustments.edited(contents, rewrite.edits)
    if tree.nodes[rewrite.holder].kind is :symlink(_) {
      make_symlink(top, plans.draft_path(number), edited)
    } else {
      top.stage(path, edited, at: plans.draft_path(number), durable: false)
    }
  }

  top.sync_tree(plans.work_folder)
}

// The usual calls refuse a target outside the tree, but a link that led there still has to.
fn make_symlink(top: io.Folder, path: Str, target: [u8]) {
  top.with_parent(path, (folder, name) => {
    made = FileControl.any_link_in(target, folder.handle, system.raw_name_bytes(name))
    if made is :failed(reason) { fail reason }
  })
}
