// The fashion album, and the button that opens it.
import icons { Icon }
import widgets/tabs
import ../overlay { Overlay }
import ./awards { Awards }
import ./diary { Diary }
import ./families { Families }
import ./molts { Molts }

table Chapter | label: Str {
  molts       | "Molts"
  families    | "Families"
  rosettes    | "Rosettes"
  diary       | "Diary"
}

pub view AlbumButton() {
  var is_open = false
  var chapter = Chapter.molts

  <button class="primary" on.click={@is_open = true}><Icon name={icons.book_heart}/>"Album"</button>
  if @is_open {
    <Overlay title="Her fashion album" is_wide on.close={@is_open = false}>
      <tabs.Tabs
        id="chapters"
        aria-label="Chapters"
        items={Chapter.all}
        selected={@chapter}
        on.select={@chapter = value}
      >
        view label(it) { {it.label} }
      </tabs.Tabs>
      <tabs.Panel id="chapters">
        match @chapter {
          :molts => <Molts/>
          :families => <Families/>
          :rosettes => <Awards/>
          :diary => <Diary/>
        }
      </tabs.Panel>
    </Overlay>
  }
}
