// Compares the namesakes that hold back a folder, so that the coordinator can settle them.
import io
import ./layouts { Layout, Pair }
import ./trees { Id, Tree }

const piece_size = 65_536

pub table Likeness | note: Str {
  same             | "same contents"
  different        | "different contents"
  unknown          | "can't be merged"
}

pub data Clash { pair: Pair, likeness: Likeness }

// They're in the order of the After outline.
pub fn examine(top: io.Folder, tree: Tree, layout: Layout) -> List<Clash> {
  placed = layout.clashes.map(pair => {
    ((names_on_way(layout, pair.arriving), names_on_way(layout, pair.present)), pair)
  })

  placed
    .sorted_by(item => item.0)
    .map(((_, pair)) => { Clash { pair, likeness: compare(top, tree, pair) } })
}

fn names_on_way(layout: Layout, id: Id) -> List<Text> {
  layout.lineage(id).map(step => layout.places[step].name)
}

fn compare(top: io.Folder, tree: Tree, pair: Pair) -> Likeness {
  are_files = [pair.arriving, pair.present].all(id => tree.nodes[id].kind is :file | :litter)
  if not are_files { return :unknown }

  {
    (arriving, present) = (top.open(tree.path(pair.arriving)), top.open(tree.path(pair.present)))
    if have_same_bytes(arriving, present) { :same } else { :different }
  } catch _ {
    :unknown  // One damaged file needn't stop the cleanup.
  }
}

fn have_same_bytes(first: io.File, second: io.File) -> Bool {
  size = first.size()
  if second.size() != size { return false }

  for at in 0..size by piece_size {
    count = min(piece_size, size - at)
    piece = first.read_exact(at, count) else fail first.error(:changed)
    if second.read_exact(at, count) != piece { return false }
  }

  true
}
