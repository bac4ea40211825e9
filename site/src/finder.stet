// A field for finding a species by its name.
import widgets/combobox
import ./art/look { Look }
import ./explorer
import ./names { name_of }
import ./portrait { Portrait }
import ./world

live index = names.index_of(world.tree)

pub view Finder() {
  var query = ""

  // The index takes a moment to make, so it isn't touched until there's something to look for.
  live found: List<Size> = if @query.is_blank() { [] } else { names.search(@index, @query, 8) }

  <combobox.Combobox
    id="finder"
    aria-label="Find a species"
    placeholder="Find a species by name"
    text={@query}
    options={@found}
    mode={:auto_highlight}
    no_options={if @query.is_blank() { none } else { "No species has that name." }}
    on.input={@query = value}
    on.pick={
      @query = ""
      explorer.visit(value)
      Window.focus("fork")

      // On a phone, the focus would scroll the map under the tray.
      Window.scroll_into_view("tree")
    }
  >
    view row(id) {
      <span class="found">
        <Portrait look={Look.of(world.tree.genome(id))}/><i>{name_of(world.tree, id)}</i>
      </span>
    }
  </combobox.Combobox>
}
