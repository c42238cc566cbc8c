import random
import ./samples { draw_machine }

test "a machine's options describe that machine" (seed: Int) {
  var rng = random.new(seed)
  device = draw_machine(edit rng)
  line = format(device)
  expect cli.parse<MachineOptions>("whatfloat", line.words().list()).machine() == device
}
