const hit = Nod { who: :edith, aim: :edith, time: 3481 }
const stray = Nod { who: :ada, aim: :edith, time: 3792 }

expect names([]) == "nobody"
expect names([:leon]) == "Leon"
expect names([:leon, :ada, :dev]) == "Leon, Ada and Dev"

// A tenth is 24 ticks, so one of these is a tick past 14.5 s and the other is exactly 15.8 s.
expect names_and_times([hit, stray]) == "Edith (14.6 s) and Ada (15.8 s)"
expect names_and_times([]) == "nobody"

expect headline([], :edith) is none
expect headline([hit], :edith) == "Bravo! Edith nodded off, just as she meant. Pick someone else."
expect headline([hit], :basil) == "Bravo! Edith nodded off, just as she meant. Now for Basil."
expect headline([hit, stray], :basil) == "Oops! Ada nodded off, and she was aiming for Edith."
expect headline([stray, hit], :basil) == "Edith nodded off, as she meant. But so did Ada."

expect headline(Volunteer.all.map(who => Nod { who, aim: :dev, time: 0 }), :dev)
  == "The whole row is asleep, 1 of them on purpose."
