import ./rules/bench { at, one_arc_port }

fn explained(found: Obstacle) -> Text {
  setup = one_arc_port()
  obstacle(setup, found, setup.demands()[0])
}

// The page tests read the other obstacles.
test explained {
  :no_path                            => "No ports that could carry Stereo lead from Streaming box to Soundbar."
  :on_other_input(at(1, 0))           => "Television has to stay on In 1 for this activity."
  :pinned_apart(at(0, 0), at(1, 0))   => "Streaming box’s Out 1 and Television’s In 1 are pinned to different cables."
  :lacking(:return_channel(at(1, 0))) => "Television’s In 1 (ARC) can’t carry Stereo."
  :unknown(:cable(1))                 => "It’s unknown whether Cable 1 can carry Stereo."
}
