// Keeps an approved plan on the disk while it's carried out, so that a run that's cut short can be
// finished by another.
import file_details
import file_trees
import io
import json { Json }
import unix
import ./drafts
import ./overlaps
import ./plans { Plan, Step, work_folder }
import ./steps { Surprise }
import ./surveys { Survey }
import ./trees { below, folder_of }

const plan_file = "{work_folder}/plan.json"
const progress_file = "{work_folder}/progress.json"

data Progress { stages_done: Size, seal: Text? = none }

Progress is Json { is_saved = true }

pub type Journal { pub readonly plan: Plan, progress: Progress }

pub data StrayFiles { folder: Text }

StrayFiles is Shown {
  fn text(self) -> LogLine {
    "{@folder} holds files that aren't this program's: move them out"
  }
}

pub fn begin(top: io.Folder, survey: Survey) -> Journal {
  claim if succeeds { result.plan == survey.plan }

  // No cleanup begins without a look for another, above and below.
  claim before io.Folder.save(_, _, _) {
    overlaps.check_above(top) returned _ and overlaps.check_below(top, _) returned _
  }

  // Each run makes its work folder first, so of two that start at once, one sees the other.
  claim before overlaps.check_above(_) { io.Folder.make_folders(top, work_folder) returned _ }
  claim before overlaps.check_below(_, _) { io.Folder.make_folders(top, work_folder) returned _ }

  top.make_folders(work_folder, mode: 0o700)
  overlaps.check_above(top)
  overlaps.check_below(top, survey.tree)
  drafts.write_all(top, survey.tree, survey.links.rewrites)
  progress = Progress { stages_done: 0, seal: seal(top.subfolder(work_folder), survey.plan) }
  top.save(progress_file, json.encode(progress))
  top.save(plan_file, json.encode(survey.plan))  // From here on, there's something to resume.
  Journal { plan: survey.plan, progress }
}

pub fn pending(top: io.Folder) -> Journal? {
  if not top.exists(plan_file) { return none }

  (plan, progress) = (load<Plan>(top, plan_file), load<Progress>(top, progress_file))
  if progress.stages_done > plan.stages.size { fail top.error(progress_file, :invalid) }
  Journal { plan, progress }
}

// Whether this user began it in this very folder. Otherwise it may have come with a volunteer's
// files.
pub fn Journal.was_begun_here(self, top: io.Folder) -> Bool {
  work = top.subfolder(work_folder)
  file_details.metadata_of(work).user == Process.user() and @progress.seal == seal(work, @plan)
}

// Ties a plan to its work folder, by what the disk chooses and a copy or an archive can't set.
fn seal(work: io.Folder, plan: Plan) -> Text {
  created = match FileInfo.id_of(work.handle) {
    :ok(identity) => identity.created
    :unsupported => none
    :failed(reason) => fail work.error("", reason)
  }

  "{plan.digest()} {file_details.metadata_of(work).inode} {created else 0}"
}

pub fn Journal.steps_left(self) -> List<Step> {
  @plan.stages[@progress.stages_done..].flat_map(stage => stage)
}

// Takes the steps that are left.
pub fn Journal.finish(self, top: io.Folder, tell: fn(Surprise)) {
  // Apart from its steps, it changes only the work folder.
  claim never uses files except [
    files.read,
    steps.perform,
    discard,
    io.Folder.save,
    io.Folder.sync,
    io.Folder.sync_all,
  ]

  claim before io.Folder.save(path: saved) { saved == progress_file }

  // No step is taken until the progress that it starts from is safe on the disk.
  claim before steps.perform(_, _, _) {
    any io.Folder.sync(_, synced) returned _ { synced == work_folder }
  }

  top.sync(work_folder)  // A run that was killed may not have made its progress durable.
  for at in @progress.stages_done..@plan.stages.size {
    for step in @plan.stages[at] {
      if steps.perform(top, step, @plan.litter_by_name) is some(surprise) { tell(surprise) }
    }

    top.sync_all(changed_folders(@plan.stages[at]))
    top.save(progress_file, json.encode(Progress { ..@progress, stages_done: at + 1 }))
  }

  discard(top)
}

pub fn discard(top: io.Folder) {
  // It deletes only files with the names that a run gives to its own.
  claim never uses files except [
    files.read,
    io.Folder.remove,
    io.Folder.remove_folder_if_empty,
    io.Folder.sync,
  ]
  claim before io.Folder.remove(path: removed) {
    removed == plan_file
      or (last is_own(name) returned true and removed == below(work_folder, name))
  }

  // An earlier run may have removed it, and stopped before that was durable.
  if not top.exists(work_folder) { return top.sync() }

  top.remove(plan_file)  // This goes first, so that it's never found without the rest.
  for name in top.list_names(work_folder) {
    if is_own(name) { top.remove(below(work_folder, name), durable: false) }
  }

  if not top.remove_folder_if_empty(work_folder) {
    fail StrayFiles { folder: top.name_of(work_folder) }
  }
}

// A save that's cut short leaves a file too.
fn is_own(name: Str) -> Bool {
  path = below(work_folder, name)
  path == progress_file or plans.is_draft_path(path) or file_trees.is_unfinished(name)
}

fn load<T: Json + Owned>(top: io.Folder, file: Str) -> T {
  saved = top.read(file)
  json.decode_saved<T>(saved) catch _ { fail top.error(file, :invalid) }
}

// The folders that gained a name come before those that lost one.
fn changed_folders(stage: [Step]) -> List<Text> {
  var gained = Set<Text>(), lost = Set<Text>()
  for step in stage {
    match step {
      :move(from, to) => {
        gained.add(folder_of(to))
        lost.add(folder_of(from))
      }
      :relink(change) => {
        gained.add(folder_of(change.path))
        lost.add(work_folder)
      }
      :remove(folder, _) => lost.add(folder_of(folder))
    }
  }

  gained.union(lost).keys()
}
