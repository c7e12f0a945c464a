// The filters. Each choice shows how many tiles it has for the selected cell.
import ../rules/offers { Filters }
import ../rules/search { most_clashes }
import ../rules/tile { Artist, Terrain }
import ../state/finder
import ../state/library
import ./steady { Steady }

pub view Facets() {
  <div class="facets" class.long-counts={not library.drawn.tiles.is_empty()}>
    <Facet name="Artist">
      for artist in Artist.all {
        <Choice
          label={artist.label}
          count={finder.counts.artists[Int(artist)]}
          is_on={finder.filters.artists.has(artist)}
          on.toggle={finder.toggle_artist(artist)}
        />
      }
    </Facet>
    <Facet name="Terrain">
      for terrain in Terrain.all {
        <Choice
          label={terrain.label}
          count={finder.counts.terrains[Int(terrain)]}
          is_on={finder.filters.terrains.has(terrain)}
          on.toggle={finder.toggle_terrain(terrain)}
        />
      }
    </Facet>
    <Facet name="Try"><Allowances/></Facet>
  </div>
}

view Facet(name: Str, children: view()) {
  <span class="muted" aria-hidden="true">{name}</span>
  <div class="choices" role="group" aria-label={name}>children()</div>
}

view Choice(label: Str, count: Int, is_on: Bool, on.toggle) {
  <label class="choice" class.barren={count == 0}>
    <input type="checkbox" aria-label={label} checked={is_on} on.change={on.toggle()}/>
    "{label} "
    <span class="count">"{count}"</span>
  </label>
}

view Allowances() {
  <label class="allowance">
    <input
      type="checkbox"
      checked={finder.filters.allows_turns}
      on.change={finder.set_filters(Filters { ..finder.filters, allows_turns: checked })}
    />
    "Turns"
  </label>
  <label class="allowance">
    <input
      type="checkbox"
      checked={finder.filters.allows_swaps}
      on.change={finder.set_filters(Filters { ..finder.filters, allows_swaps: checked })}
    />
    "Palette swaps"
  </label>
  if finder.selected is not none {
    <label class="allowance tolerance">
      <input
        type="range"
        aria-label="Most pixels off"
        min="0"
        max={most_clashes}
        value={finder.filters.tolerance}
        on.input={finder.set_filters(Filters { ..finder.filters, tolerance: value })}
      />
      <Steady>
        view room() { "Up to {most_clashes} px off" }
        "Up to {finder.filters.tolerance} px off"
      </Steady>
    </label>
  }
}
