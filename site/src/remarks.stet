// What the duchess has to say about it all.
import ./rules/face { Mood, Outcome }
import ./rules/game { Game }
import ./world { Place }

pub fn latest(journey: Game) -> Text {
  if journey.rounds_done == 0 { return on_arrival(world.place(journey.letter.office)) }
  if journey.is_clerk_here() and journey.phase is :stalking | :falling {
    return "Unhand that stamp, you horrid little man!"
  }

  if journey.standing == :won and journey.outcome.cost == 0 { return "One is a collector’s item." }

  choices = on_outcome(journey.outcome)
  choices[journey.letter.postmarks.size % choices.size]
}

table on_arrival(place: Place) -> Str {
  :great_ormolu => "At last, the public may admire me."
  :port_drizzle => "This damp will be the death of my wig."
  :upper_yodel  => "Is that goat looking at me?"
  :mirage_wells => "A duchess does not perspire. She gleams."
  :isle_of_sulk => "Amateurs. I shall show them how to sulk."
  :far_utterly  => "The end of the earth, and not one mirror."
}

table on_outcome(outcome: Outcome) -> List<Text> {
  :dodged      => ["Was that meant for me?", "Missed, naturally.", "Years of dancing lessons.", "One barely noticed."]
  :close_shave => ["I felt the breeze of that!", "By an eyelash!", "Mind the beauty spot!", "How dreadfully thrilling."]
  :splashed    => ["I have been spattered.", "Who left that puddle there?", "Freckles! At my rank!"]
  :grazed      => ["That was my good side!", "My cheek! The cheek of it!", "It will powder over. Surely."]
  :struck      => ["Right on the ancestral nose!", "I have been cancelled!", "The King shall hear of this!"]
}

pub table last_word(mood: Mood) -> Str {
  :radiant      => "Not a speck. You may frame me now."
  :haughty      => "It is a beauty spot. Everyone will want one."
  :miffed       => "Next time I shall insist on a coin."
  :furious      => "Bring me the Postmaster General."
  :inconsolable => "Don’t look at me. No, do. But sadly."
}
