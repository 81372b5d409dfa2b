import ../helpers { answered, notebook_of }
import ./polish { Step }

expect link_to(Tray(4294967295, lineup: :unusual), "https://a.test:81/b/c.html?d=1#e?f")
  == "https://a.test:81/b/c.html#tray=unusual-4294967295"

expect link_to(Tray(0, replay_id: 9), "https://a.test/#b?c") == "https://a.test/#tray=usual-0"

expect ending_of("/#tray=unusual-4294967295") == :tray(4294967295, :unusual)
expect ending_of("/?a=b#tray=usual-0") == :tray(0, :usual)
expect ending_of("/#tray=usual-0000000000000000000000007") == :tray(7, :usual)

test "anything else after #tray= isn't a tray" {
  name = each(
    "",
    "usual",
    "usual-",
    "-8",
    "shiny-8",
    "Usual-8",
    "usual--8",
    "usual-+8",
    "usual-8.5",
    "usual-8-9",
    "usual-8 ",
    "usual-8#",
    "usual-8?a",
    "usual-0x8",
    "usual-1e3",
    "usual-1_0",
    "usual-%38",
    "usual-٨",
    "usual-4294967296",
    "usual-18446744073709551623",
  )

  expect ending_of("/#tray={name}") == :not_a_tray
}

test "other endings have nothing to do with trays" {
  address = each("/", "/#", "/#hello", "/#tray", "/#a#tray=usual-7", "/?tray=usual-7")
  expect ending_of(address) == :other
}

test "a friend's tray differs from mine only in its retrial, which has the same matches" (
  seed: u32,
  lineup: Lineup,
  my_answers: [Step; 12],
  their_answers: [Step; 12],
) {
  mine = answered(Tray(seed, lineup: lineup), my_answers.map(step => Int(step)))
  :tray(sent_seed, sent_lineup) = ending_of(link_to(mine, "/")) else panic("it isn't a tray")
  fresh = notebook_of([mine]).fresh_tray(sent_seed, sent_lineup)
  for position, theirs in answered(fresh, their_answers.map(step => Int(step))).attempts {
    round = mine.attempts[position].round
    expect theirs.round.target == round.target and (theirs.round == round or position is 9 | 10)
  }
}
