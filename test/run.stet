// Walks the built program down a hall and out, to its review.
import ./screen

fn main() {
  steps: List<(Text, Text)> = [("\r", "██@ · "), ("\x1b[C", "██· @ "), ("ll", "a clean sweep")]
  screen.play("map\n#####\n#@..1\n#####\nend\nexit 1 Stairs\n", steps)
}
