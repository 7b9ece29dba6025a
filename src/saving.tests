import system { FakeDisk }
import ./parser

test "a file that may be written but not read is left as it is"
    with Fs, Disk, FileInfo, FileControl = FakeDisk.new() {
  io.save("formula", "f(n) = n; f(1)")
  file_details.chmod("formula", 0o200)
  destination = Destination { output: each(Output.all), path: "formula" }
  expect may_save_to(destination) fails io.Error { reason: :denied, .. }
}

test "no formula begins as a key or a picture does" (rest: Text) {
  opening = each(picture_opening, answer_key.opening)
  tail = each(rest, "f(1)\nf(1) = 1\n", "(n) = n", "(n) = n; for(n) = n")
  expect parser.parse("{opening}{tail}\nf(n) = n", ask: "f(1)") fails parser.Mistake { .. }
}
