import ./rules/bench { at, one_arc_port }
import ./rules/shop { Gadget, with_part }

fn explained(found: Obstacle) -> Text {
  setup = one_arc_port()
  obstacle(setup, found, setup.demands()[0])
}

// The page tests read the other obstacles.
test explained {
  :no_path                               => "No ports that could carry Stereo lead from Streaming box to Soundbar."
  :on_other_input(at(1, 0))              => "Television has to stay on In 1 for this activity."
  :pinned_apart(at(0, 0), at(1, 0))      => "Streaming box’s Out 1 and Television’s In 1 are pinned to different cables."
  :lacking(:support(:return_channel(at(1, 0)), :stereo)) => "Television’s In 1 (ARC) can’t carry Stereo."
  :unknown(:support(:cable(1), :stereo)) => "It’s unknown whether Cable 1 can carry Stereo."
}

test "a sound's bottleneck says why it speaks of a picture" {
  expect explained(:lacking(:support(:cable(1), :uhd)))
    == "Cable 1 can’t carry 4K. This sound is inside that picture."
  expect explained(:no_cable(:hdmi, 1, 2, :uhd))
    == "No spare HDMI cable can carry Stereo inside a 4K picture between Television and Soundbar."
}

test "a part is added with a yes to just the formats that its suggestion names" {
  parts = Connector.all.map(plug => Part.cable(plug))
    + Gadget.all.map(gadget => Part.gadget(gadget, gadget.ports().map(it => it.connector), false))
  bought = parts[each(0..parts.size)]
  added = with_part(Setup.empty(), bought)
  ratings = added.cables.map(it => it.carries)
    + added.devices.flat_map(box => [box.sends] + box.ports.map(it => it.carries))
  ticked = Format.all.filter(format => ratings.any(it => it.answer(format) == :yes))
  expect part_detail(bought).contains("Rated for {ticked.map(format => format.label).join(", ")}.")
}

test "a box is added with a yes to just the conversions that its suggestion names" {
  gadget = each(Gadget.all)
  box = with_part(Setup.empty(), :gadget(gadget, [], false)).devices[0]
  if gadget != :extractor {
    expect box.skills.is_empty()
    return
  }

  expect part_detail(:gadget(gadget, [], false))
    .contains("copies the sound to optical, coaxial and RCA")
  expect box.skills
    == Map.of([Connector.optical, :coaxial, :rca], to => (Skill.convert(:hdmi, to), true))
}
