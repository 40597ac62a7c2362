// A look at a folder, and the changes that are proposed for it.
import io
import ./clashes { Clash }
import ./findings { Findings }
import ./holders
import ./layouts { Layout }
import ./names
import ./plans { Plan }
import ./scanner
import ./trees { Tree }

pub data Survey { tree: Tree, layout: Layout, unsettled: List<Clash>, links: Findings, plan: Plan }

// The rules in path_rules.stet hold of its layout, and each file that its plan deletes has a
// litter file's name. Only one on the list is deleted whatever it holds.
pub spec fn Survey.is_sound(self, policy: names.Policy) -> Bool {
  @layout.is_sound(@tree, policy)
    and (every name in @plan.litter_by_name { policy.lists_litter(name) })
    and every stage in @plan.stages {
      every step in stage {
        if step is :remove(_, litter) {
          every name in litter { policy.may_be_litter(name) }
        }
      }
    }
}

pub fn Survey.new(path: Path, top: io.Folder, policy: names.Policy) -> Survey {
  claim if succeeds { result.is_sound(policy) }

  var tree = scanner.scan(path, top, policy)
  holders.spare_linked_litter(top, edit tree)
  layout = Layout(tree, policy)
  links = findings.examine(top, tree, layout)
  plan = Plan(tree, layout, links.rewrites, policy)
  Survey { tree, layout, unsettled: clashes.examine(top, tree, layout), links, plan }
}

pub fn Survey.has_work(self) -> Bool { not @plan.stages.is_empty() }
