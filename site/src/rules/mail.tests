import ./route { Route }
import ./testing/samples { network_of }

// Three letters from Tarn, which have been snatched aboard the Highlander.
fn snatched_mail() -> Mail {
  var mail = Mail()
  for address in [Town.ravenby, :crewdon, :ravenby] {
    mail.post(Envelope { sender: :tarn, address })
  }

  mail.hand_over_all(:office(:tarn), :hook(:tarn, :highlander))
  mail.hand_over_all(:hook(:tarn, :highlander), :aboard(:highlander, :bags))
  mail
}

test "a letter can be taken from the bottom of a heap" {
  var mail = snatched_mail()
  mail.hand_over(0, :aboard(:highlander, :pile))
  expect mail.at(:aboard(:highlander, :bags)) == [2, 1]
  expect mail.at(:aboard(:highlander, :pile)) == [0]
  expect mail.at(:office(:tarn)).is_empty()
}

test "a dropped letter is delivered at its address, and waits anywhere else" {
  network = network_of([Route.through([:tarn, :ravenby]), Route.through([:ravenby, :crewdon])])
  var mail = snatched_mail()
  mail.drop(0, :ravenby, network)
  mail.drop(1, :ravenby, network)
  expect mail.place_of(0) == :doormat(:ravenby)
  expect mail.place_of(1) == :office(:ravenby)

  mail.answer(0, :ravenby, 1)
  expect mail.envelopes[0] == Envelope { sender: :ravenby, address: :tarn, postmark: 1 }
  expect mail.at(:office(:ravenby)) == [1, 0]
}

test "the oldest letter is found again after its heap has been added to or taken from" {
  var mail = Mail()
  for postmark in [1, 2, 3, 1] {
    mail.post(Envelope { sender: :tarn, address: :holme, postmark })
  }

  expect mail.most_senior(:office(:tarn)) == 3 and mail.most_senior(:office(:holme)) is none

  // The top letter fills the gap that the newest leaves at the bottom.
  for letter in [2, 0] { mail.hand_over(letter, :hook(:tarn, :highlander)) }
  expect mail.most_senior(:office(:tarn)) == 3
  mail.hand_over(2, :office(:tarn))
  expect mail.most_senior(:office(:tarn)) == 3
}
