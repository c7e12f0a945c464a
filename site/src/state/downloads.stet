// The scene as a picture or a file to keep. Neither changes anything.
import ../art/bitmap { Bitmap }
import ../rules/saved { file_text }
import ./work

pub fn save_png(scale: Int) {
  png = Bitmap.of_scene(work.scene).enlarged(scale).png()
  Files.download(Files.from_bytes("scene-{scale}x.png", "image/png", png))
}

pub fn save_to_file() {
  Files.download(Files.from_bytes("scene.json", "application/json", file_text(work.scene)))
}
