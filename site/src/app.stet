import ./art/bitmap { Bitmap }
import ./art/collective
import ./art/starters { Starter }
import ./rules/look { looks_of }

live library = collective.draw_library().flat_map(looks_of)

view Page() {
  <main>
    for starter in Starter.all {
      <img src={Bitmap.of_scene(starter.lay(@library)).enlarged(4).url()} alt={starter.label}/>
    }
  </main>
}
