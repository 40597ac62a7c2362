// Reads a tree from the disk. It goes by open folders, and follows no symbolic link.
import file_details
import io
import system
import unix
import ./mac_litter
import ./names
import ./overlaps
import ./sticky
import ./trees { Id, Tree }

// The bits that let a folder's group, and everyone else, list or enter it.
const group_access = 0o050
const others_access = 0o005

pub fn scan(path: Path, top: io.Folder, policy: names.Policy) -> Tree {
  claim if succeeds { result.has_listed_litter(policy) }

  overlaps.check_above(top)
  var scanner = Scanner { path, policy, tree: Tree.new(io.real_path(path)) }
  id = scanner.tree.top()
  if not scanner.may(id, :write) { scanner.tree.protect(id, :read_only) }
  scanner.read_folder(top, id)
  scanner.tree
}

type Scanner { path: Path, policy: names.Policy, tree: Tree }

fn Scanner.read_folder(edit self, folder: io.Folder, id: Id) {
  proved require @tree.has_listed_litter(@policy)
  claim @policy == old @policy and @tree.has_listed_litter(@policy)

  is_restricted = sticky.restricts(file_details.metadata_of(folder))
  for entry in folder.list() {
    overlaps.check_entry(folder, entry.name)
    child = @tree.add(id, entry.name, @kind_of(folder, entry))
    if is_restricted and sticky.is_anothers(folder, entry.name) { @tree.pin(child) }
    if entry.stat.kind is not :folder { continue }
    if not @may(child, :read) or not @may(child, :execute) {
      @tree.protect(child, :unreadable)
      continue
    }

    subfolder = folder.subfolder(entry.name)
    shield = @shield_of(child, subfolder, folder)
    if shield is some(found) { @tree.protect(child, found) }
    if shield != :mounted { @read_folder(subfolder, child) }
  }
}

fn Scanner.kind_of(self, folder: io.Folder, entry: io.Entry) -> trees.Kind {
  claim if succeeds {
    (result is :litter)
      == (entry.stat.kind is :file
        and (@policy.is_litter(entry.name)
          or (entry.name.starts_with("._")
            and mac_litter.has_contents(_, entry.name) returned true)))
  }

  match entry.stat.kind {
    :folder => :folder
    :file if @policy.is_litter(entry.name) => :litter
    :file if mac_litter.has_name(entry.name) and mac_litter.has_contents(folder, entry.name) =>
      :litter
    :file => :file
    :link => :symlink(system.decode_file_name(file_details.link_target_in(folder, entry.name)))
    :pipe | :socket | :char_device | :block_device | :unknown => :special
  }
}

fn Scanner.shield_of(self, id: Id, folder: io.Folder, parent: io.Folder) -> trees.Shield? {
  name = @tree.nodes[id].name
  (own, above) = (file_details.metadata_of(folder), file_details.metadata_of(parent))
  if own.device != above.device or mount_of(folder) != mount_of(parent) { return :mounted }
  if not @may(id, :write) { return :read_only }
  if name.starts_with(".") { return :hidden }
  if @policy.is_kept(name) { return :on_request }
  if is_more_private(own, above) { :private } else { none }
}

fn is_more_private(own: unix.Metadata, above: unix.Metadata) -> Bool {
  (above.mode & ~own.mode & (group_access | others_access)) != 0
    or ((own.mode & others_access) == 0 and own.group != above.group)
}

// The kernel is asked, because the mode leaves out access lists and read-only disks.
fn Scanner.may(self, id: Id, access: unix.Access) -> Bool {
  found = if id == @tree.top() { some(@path) } else { @path.inside(@tree.path(id)) }
  path = found else panic("listed names make a path inside their folder")
  match FileInfo.check_access(path, access) {
    :done => true
    // It can't be asked about a path longer than PATH_MAX. Any refusal then comes from the real
    // call.
    :unsupported | :failed(:invalid) => true
    :failed(:denied | :read_only) => false
    :failed(reason) => fail io.error(path, reason)
  }
}

// This tells a bind mount from its parent, which may have the same device. Old kernels don't say.
fn mount_of(folder: io.Folder) -> Int? {
  match FileInfo.id_of(folder.handle) {
    :ok(identity) => identity.mount
    :unsupported => none
    :failed(reason) => fail folder.error("", reason)
  }
}
