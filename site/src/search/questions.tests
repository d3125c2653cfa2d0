import ../rules/bench { every_skill }
import ../rules/formats { Capabilities }
import ./rooms { branching_room, small_room }

// The setup with a yes to each blank in turn, even one that no form lists.
fn with_each_yes(setup: Setup) -> List<(Ability, Setup)> {
  var found = List<(Ability, Setup)>()
  for at, one in setup.devices {
    for skill in every_skill().filter(it => one.skill_answer(it) == :unknown) {
      var answered = copy setup
      answered.devices[at].skills[skill] = true
      found.push((:skill(one.id, skill), answered))
    }

    for format in blanks_in(one.sends) {
      var answered = copy setup
      answered.devices[at].sends.stated[format] = true
      found.push((:support(:sender(one.id), format), answered))
    }

    for format in blanks_in(one.plays) {
      var answered = copy setup
      answered.devices[at].plays.stated[format] = true
      found.push((:support(:destination(one.id), format), answered))
    }

    for index, port in one.ports {
      for format in blanks_in(port.carries) {
        var answered = copy setup
        answered.devices[at].ports[index].carries.stated[format] = true
        found.push((:support(:port(one.socket(port)), format), answered))
      }

      channel = port.return_channel else continue
      for format in blanks_in(channel) {
        var answered = copy setup, ticked = copy channel
        ticked.stated[format] = true
        answered.devices[at].ports[index].return_channel = ticked
        found.push((:support(:return_channel(one.socket(port)), format), answered))
      }
    }
  }

  for at, cable in setup.cables {
    for format in blanks_in(cable.carries) {
      var answered = copy setup
      answered.cables[at].carries.stated[format] = true
      found.push((:support(:cable(cable.id), format), answered))
    }
  }

  found
}

fn blanks_in(capabilities: Capabilities) -> List<Format> {
  Format.all.filter(format => not capabilities.stated.has(format))
}

// Skills come first, and then the formats from the humblest. Within a format, devices come before
// ports, and ports before cables. Ties keep the order of the gear, and then that of the demands.
fn turn_of(blank: Ability) -> (Int, Int) {
  match blank {
    :skill(_, _) => (-1, 0)
    :support(:sender(_) | :destination(_), format) => (Int(format), 0)
    :support(:port(_) | :return_channel(_), format) => (Int(format), 1)
    :support(:cable(_), format) => (Int(format), 2)
  }
}

fn all_questions(setup: Setup) -> List<Question> {
  proposal = planner.propose(setup)
  Topic.all.flat_map(topic => ask(proposal, topic))
}

fn check_questions(setup: Setup) {
  before = planner.propose(setup).plan
  var expected = List<Question>()
  for (blank, answered) in with_each_yes(setup) {
    after = planner.propose(answered).plan
    for demand in setup.demands().filter(it => after.meets(it) and not before.meets(it)) {
      expected.push(Question { blank, demand })
    }
  }

  expect all_questions(setup) == expected.sorted_by(question => turn_of(question.blank))
}

fn unanswered(take setup: Setup) -> Setup {
  var blank = setup
  for edit one in blank.devices { one.skills.clear() }
  blank
}

test "a blank is asked about, in its turn, exactly where a yes to it alone would get a demand met" {
  set_time_limit(120s)
  seed = u32(each(0..100))
  setup = if each(true, false) { small_room(seed) } else { branching_room(seed) }
  check_questions(if each(true, false) { setup } else { unanswered(setup) })
}

// The room with a blank in place of each no.
fn unsure(take setup: Setup) -> Setup {
  var blank = setup
  for edit cable in blank.cables { cable.carries.stated.retain((_, is_yes) => is_yes) }
  for edit one in blank.devices {
    one.sends.stated.retain((_, is_yes) => is_yes)
    one.plays.stated.retain((_, is_yes) => is_yes)
    for edit port in one.ports {
      port.carries.stated.retain((_, is_yes) => is_yes)
      if edit port.return_channel is some(channel) { channel.stated.retain((_, is_yes) => is_yes) }
    }
  }

  blank
}

test "the questions are right in rooms where every flaw is a blank, and cover every kind of thing" {
  set_time_limit(300s)
  var kinds = Set<Int>()
  for seed in 0..300 {
    setup = unsure(small_room(u32(seed)))
    check_questions(setup)
    for question in all_questions(setup) {
      kinds.add(match question.blank {
        :skill(_, _) => 0
        :support(:sender(_), _) => 1
        :support(:destination(_), _) => 2
        :support(:port(_), _) => 3
        :support(:return_channel(_), _) => 4
        :support(:cable(_), _) => 5
      })
    }
  }

  expect kinds.size == 6
}
