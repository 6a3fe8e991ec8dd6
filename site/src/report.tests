const hit = Nod { who: :edith, aim: :edith }
const stray = Nod { who: :ada, aim: :edith }

expect names([]) == "nobody"
expect names([:leon]) == "Leon"
expect names([:leon, :ada, :dev]) == "Leon, Ada and Dev"

expect headline([], :edith) is none
expect headline([hit], :edith) == "Bravo! Edith nodded off, just as she meant. Pick someone else."
expect headline([hit], :basil) == "Bravo! Edith nodded off, just as she meant. Now for Basil."
expect headline([hit, stray], :basil) == "Oops! Ada nodded off, and she was aiming for Edith."
expect headline([stray, hit], :basil) == "Edith nodded off, as she meant. But so did Ada."

expect headline(Volunteer.all.map(who => Nod { who, aim: :dev }), :dev)
  == "The whole row is asleep, 1 of them on purpose."
