# Reviews

## 2027-01-09, at f01f8bd
**Tried,** on the built program: some 250 lesson lines and riddles in everyday English; each of her
302 properties as a question, on each of her 127 things; contests with questions, arguments and new
guesses; 3,000 random evenings of 300 lines, with odd Unicode; a notebook that's empty, cut short,
linked, unwritable or shared by six evenings at once; her own output as input; and the main gaps
that README.md and NOTES.md name. Nothing panicked or was slow, and no proved rule broke. Bugs 1 to
6 are in her English. She echoes a misread lesson, but gives no warning unless that's said below.

Each input is for `tmp/main --seed 1` unless it names another seed, and ` / ` parts its lines.

### Bugs, worst first
1. **She learns that a thing has what it was said to lack.**
   - Input, `--seed 2` (the fish): `teach a seal` / `it has flippers instead of arms and legs` /
     `done` / `never mind` / `a seal`
   - Right: a seal has no legs, or she can't follow that part (NOTES.md, rules 7 and 9).
   - Got: "So it has flippers instead of arms and has legs", and then "No. A seal has legs." She
     won't be argued out of it, and her riddle of a seal says "I have legs." "Rather than" and "in
     place of" do the same, and `it swims instead of walking and running` gives "runs".
2. **What's said of a part, or of something else, becomes a false line about the thing.**
   - Input: `give up` / `teach a fox` / `it has eyes that are round and green` /
     `it lives in places that are cold and wet` / `done`
   - Right: the eyes are green and the places are wet, or she can't follow (rule 9).
   - Got: a riddle of a fox with "I am green." and "I am wet." `it makes you cold and wet` and
     `it turns things black and soft` do the same.
   - So with verbs, though README.md says that she can't follow one that may be something else's.
     For a maple, `its seeds have wings and fly` gives "So it flies", and she only says that she
     can't follow the first half. `people sit on it and eat` gives "So it eats", and
     `children ride it and sing` gives "So it sings".
3. **After a spaced dash, she solves by the opposite of what was said.**
   - Input: `I am not hot - I am cold. What am I?`
   - Right: something cold, as she finds with a comma, or a word that she can't follow (rule 5).
   - Got: "I know something that is not cold. Is it a hole?" `I don't fly - I run. What am I?` gets
     "something that never runs", where a comma gets the clock. In a lesson,
     `it has no legs - it wriggles` gives the riddle line "I have no legs I wriggle."
4. **Spines are taken for a backbone.**
   - Input: `teach a cactus` / `it has spines` / `it has no backbone`
   - Right: both are true, and she keeps both. She may only swap words that mean just the same.
   - Got: "That can't be so, for I know that a cactus has a spine." In her riddle of it,
     `does it have a backbone?` gets a yes, and afterwards "Every word was plain fact." In the other
     order, she refuses the spines.
5. **She says yes to a question whose answer is no.**
   - Input, `--seed 155` (the cat): `does it always sleep?`
   - Right: no, or that she can't say, as for "rarely" or a count. She only knows that it sleeps.
   - Got: "Yes. I sleep." So for `does it only eat?`. The slip `does it has six legs?` gets "Yes. I
     have legs.", though README.md says that such a count never gets a yes.
6. **Two things with like names become one.**
   - Input: `give up` / `teach a glass` / `it holds water` / `done` / `teach glasses` /
     `they have arms` / `done` / `never mind` / `about a glass`
   - Right: a glass has no arms by this (rule 10). She might ask "Do you mean a glass?"
   - Got: a glass holds water and has arms. The only sign is that she asks for "a glass" when the
     second lesson starts.
7. **A lesson is lost when two evenings share a notebook.**
   - Input: with `it rows a boat` in the notebook for an oar, start evening A. In evening B, say
     `give up` / `forget the oar`. Then in A, say `teach an oar` / `it rows a boat` / `done`.
   - Right: the lesson was given after the forgetting, so the notebook has it, or she says not.
   - Got: "So it rows a boat", "I have an oar in my stock" and exit code 0. The notebook is empty.

### Gaps for the owner to decide
Each was seen. They may be deliberate, and most are named in README.md or NOTES.md.
- **One guess can score twice.** `--seed 63`: `contest Ann` / `does it have hands?` / `the sun` /
  `but it has hands because children draw it with them` / `the sun` leaves Ann with 4. The line that
  the guess earned, "I have hands, though I never clap", only ruled it out by the clue already told.
- **A lesson can stop a right guess from winning.** `--seed 69`: `is it snow?` wins. But after
  `teach an igloo` / `it is made of ice and snow` / `done`, it gets "I can't say for certain", since
  she took the igloo to be "snow". `is it dark?` gets the same of darkness (`--seed 36`).
- **"Because" in a lesson makes a double meaning,** and README.md only says that brackets do. After
  `it has legs because it needs to run`, a horse fits "I have no legs".
- **A guess that fits is turned down.** `--seed 625`: `contest Ann` / `teach a chair` /
  `it is made of iron` / `done` / `is it made of metal?` / `a chair` gets "it is not made of metal,
  so far as I know", and takes the turn.
- **A riddle can contradict itself.** If two evenings teach a gate `it is made of iron` and
  `it is not made of metal`, her riddle of it has both lines.
- **A denial can reach too far.** `it never flies or swims at night` gives "never flies".
- **A sarcastic no wins an argument.** `--seed 63`: `contest Ann` / `a glove` / `but` /
  `pigs might fly` scores 2, and she keeps that a glove "tells the time (pigs might fly)".
- **Plain questions go unanswered.** She can't say whether a dog barks or has a body (`--seed 15`),
  or whether an icicle is frozen or made of ice (`--seed 5`). `is it poisonous?` is a guess, so she
  starts to ask about "the poisonous".
