import ./bench { device, everything }

test "a device is asked about each pair of plugs that a signal could enter and leave by" {
  receiver = device(0, :receiver, [:hdmi, :hdmi, :optical, :component], [:hdmi, :rca])
  expect receiver.possible_skills() == [
    :scale,
    :convert(:hdmi, :rca),
    :convert(:optical, :hdmi),
    :convert(:optical, :rca),
    :convert(:component, :hdmi),
  ]
}

test "ARC counts as HDMI, though it brings no picture for a component plug" {
  var soundbar = device(0, :soundbar, outputs: [:hdmi, :optical, :component])
  var box = device(1, :box, inputs: [:hdmi, :coaxial, :component])
  expect soundbar.possible_skills() == [:scale] and box.possible_skills() == [:scale]
  soundbar.ports[0].return_channel = everything()
  box.ports[0].return_channel = everything()
  expect soundbar.possible_skills() == [:scale, :convert(:hdmi, :optical)]
  expect box.possible_skills() == [:scale, :convert(:coaxial, :hdmi)]
}

test "only receivers, soundbars and boxes are asked about scaling and converting" {
  asked = Kind.all.filter(kind => not device(0, kind, [:hdmi], [:rca]).possible_skills().is_empty())
  expect asked == [:receiver, :soundbar, :box]
}
