// The list of letters, by writer.
import icons { Icon }
import extra/tree_view
import ../letters/letter { Bundle }
import ../state/collection
import ./heading
import ./help { Key }

pub view Shelf(on.choose) {
  <nav class="shelf" aria-label="Letters">
    <button
      class="primary"
      on.click={
        heading.start_letter()
        on.choose()
      }
    >
      <Icon name={icons.plus}/>
      "New letter"
    </button>
    <tree_view.Tree
      class="tree"
      items={collection.bundles.map(branch_of)}
      label="Letters by writer"
      selected={collection.open?.id else ""}
      on.select={
        collection.turn_to(value)
        on.choose()
      }
    />
    <Key/>
  </nav>
}

fn branch_of(bundle: Bundle) -> tree_view.Item {
  tree_view.Item {
    id: "writer {bundle.writer_key}",
    label: if bundle.writer_key.is_empty() { "Writer not named" } else { bundle.writer },
    detail: "{bundle.letters.size}",
    children: bundle.letters.map(it => tree_view.Item { id: it.id, label: it.name() }),
    starts_open: true,
  }
}
