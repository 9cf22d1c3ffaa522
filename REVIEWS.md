# Reviews

## 2027-01-09, at f01f8bd
**Tried,** on the built program: some 250 lesson lines and riddles in everyday English; each of her
302 properties as a question, on each of her 127 things; contests with questions, arguments and new
guesses; 3,000 random evenings of 300 lines, with odd Unicode; a notebook that's empty, cut short,
linked, unwritable or shared by six evenings at once; her own output as input; and the main gaps
that README.md and NOTES.md name. Nothing panicked or was slow, and no proved rule broke. Bugs 1 to
6 are in her English. She echoes a misread lesson, but gives no warning unless that's said below.

Each input is for `tmp/main --seed 1` unless it names another seed, and ` / ` parts its lines.

### Bugs, worst first
1. **She learns that a thing has what it was said to lack.**
   - Input, `--seed 2` (the fish): `teach a seal` / `it has flippers instead of arms and legs` /
     `done` / `never mind` / `a seal`
   - Right: a seal has no legs, or she can't follow that part (NOTES.md, rules 7 and 9).
   - Got: "So it has flippers instead of arms and has legs", and then "No. A seal has legs." She
     won't be argued out of it, and her riddle of a seal says "I have legs." "Rather than" and "in
     place of" do the same, and `it swims instead of walking and running` gives "runs".
2. **What's said of a part, or of something else, becomes a false line about the thing.**
   - Input: `give up` / `teach a fox` / `it has eyes that are round and green` /
     `it lives in places that are cold and wet` / `done`
   - Right: the eyes are green and the places are wet, or she can't follow (rule 9).
   - Got: a riddle of a fox with "I am green." and "I am wet." `it makes you cold and wet` and
     `it turns things black and soft` do the same.
   - So with verbs, though README.md says that she can't follow one that may be something else's.
     For a maple, `its seeds have wings and fly` gives "So it flies", and she only says that she
     can't follow the first half. `people sit on it and eat` gives "So it eats", and
     `children ride it and sing` gives "So it sings".
3. **After a spaced dash, she solves by the opposite of what was said.**
   - Input: `I am not hot - I am cold. What am I?`
   - Right: something cold, as she finds with a comma, or a word that she can't follow (rule 5).
   - Got: "I know something that is not cold. Is it a hole?" `I don't fly - I run. What am I?` gets
     "something that never runs", where a comma gets the clock. In a lesson,
     `it has no legs - it wriggles` gives the riddle line "I have no legs I wriggle."
4. **Spines are taken for a backbone.**
   - Input: `teach a cactus` / `it has spines` / `it has no backbone`
   - Right: both are true, and she keeps both. She may only swap words that mean just the same.
   - Got: "That can't be so, for I know that a cactus has a spine." In her riddle of it,
     `does it have a backbone?` gets a yes, and afterwards "Every word was plain fact." In the other
     order, she refuses the spines.
5. **She says yes to a question whose answer is no.**
   - Input, `--seed 155` (the cat): `does it always sleep?`
   - Right: no, or that she can't say, as for "rarely" or a count. She only knows that it sleeps.
   - Got: "Yes. I sleep." So for `does it only eat?`. The slip `does it has six legs?` gets "Yes. I
     have legs.", though README.md says that such a count never gets a yes.
6. **Two things with like names become one.**
   - Input: `give up` / `teach a glass` / `it holds water` / `done` / `teach glasses` /
     `they have arms` / `done` / `never mind` / `about a glass`
   - Right: a glass has no arms by this (rule 10). She might ask "Do you mean a glass?"
   - Got: a glass holds water and has arms. The only sign is that she asks for "a glass" when the
     second lesson starts.
7. **A lesson is lost when two evenings share a notebook.**
   - Input: with `it rows a boat` in the notebook for an oar, start evening A. In evening B, say
     `give up` / `forget the oar`. Then in A, say `teach an oar` / `it rows a boat` / `done`.
   - Right: the lesson was given after the forgetting, so the notebook has it, or she says not.
   - Got: "So it rows a boat", "I have an oar in my stock" and exit code 0. The notebook is empty.

### Gaps for the owner to decide
Each was seen. They may be deliberate, and most are named in README.md or NOTES.md.
- **One guess can score twice.** `--seed 63`: `contest Ann` / `does it have hands?` / `the sun` /
  `but it has hands because children draw it with them` / `the sun` leaves Ann with 4. The line that
  the guess earned, "I have hands, though I never clap", only ruled it out by the clue already told.
- **A lesson can stop a right guess from winning.** `--seed 69`: `is it snow?` wins. But after
  `teach an igloo` / `it is made of ice and snow` / `done`, it gets "I can't say for certain", since
  she took the igloo to be "snow". `is it dark?` gets the same of darkness (`--seed 36`).
- **"Because" in a lesson makes a double meaning,** and README.md only says that brackets do. After
  `it has legs because it needs to run`, a horse fits "I have no legs".
- **A guess that fits is turned down.** `--seed 625`: `contest Ann` / `teach a chair` /
  `it is made of iron` / `done` / `is it made of metal?` / `a chair` gets "it is not made of metal,
  so far as I know", and takes the turn.
- **A riddle can contradict itself.** If two evenings teach a gate `it is made of iron` and
  `it is not made of metal`, her riddle of it has both lines.
- **A denial can reach too far.** `it never flies or swims at night` gives "never flies".
- **A sarcastic no wins an argument.** `--seed 63`: `contest Ann` / `a glove` / `but` /
  `pigs might fly` scores 2, and she keeps that a glove "tells the time (pigs might fly)".
- **Plain questions go unanswered.** She can't say whether a dog barks or has a body (`--seed 15`),
  or whether an icicle is frozen or made of ice (`--seed 5`). `is it poisonous?` is a guess, so she
  starts to ask about "the poisonous".

## 2027-01-09, a second look, at edfeb99
The code is as it was, so the bugs above still stand, and aren't repeated.

**Tried,** on the built program: mainly what people say back to her, in an argument, after her guess
at their riddle, to her questions and in the middle of a lesson. Also lessons of several sentences,
or with signs in them; some 20 well-known or tricky riddles; a riddle of each of her 127 things, read
for truth and put back to her; a notebook that's some other JSON file, a folder, or replaced or
removed in use; and 500 things taught in one evening. I found nothing false in her lore, she solved
all of her own riddles, no notebook was harmed, and nothing panicked or was slow. No proved rule
broke: each bug is in her English.

Inputs are written as above. In bugs 1 to 5 there's no echo of what she has learned, and no `undo`.

### Bugs, worst first
1. **A qualified yes or no is kept as a plain one, and becomes a false line.**
   - Input: `give up` / `teach a newt` / `it has gills` / `it has a crest` / `done`, and to "Does it
     swim?", `no, not in winter` or `no, not very well`
   - Right: she asks again, as README.md says under "Answers", or keeps it as only sometimes so.
   - Got: the riddle "I have gills, but I never swim."
   - So with a yes. For a moth with `it has a mouth` and `it has feelers`, `yes, some do` to "Does
     it eat?" gives the line "I eat.", against rule 8. `yes, some of them` and `yes, the males do`
     are plain yeses too, though a bare `some do` is not.
2. **An argument about something else wins, if it names the guess.**
   - Input, `--seed 63` ("I tell the time, but I never speak"): `contest Ann and Bo` / `a glove` /
     `but a glove has fingers because it is shaped like a hand`
   - Right: that says nothing of telling the time, so she asks to be convinced. She does for
     `but it is warm because it is wool`, but not for `but the glove is warm because it is wool`.
   - Got: "Ann scores 2 points", and the notebook has that a glove tells the time. With that
     notebook, `--seed 58` says of a glove "I tell the time", and explains it as "it is shaped like
     a hand" (rules 1 and 9).
3. **Giving in wins the argument.** This is the sarcastic no above, but in plain words.
   - Input, `--seed 63`: `contest Ann and Bo` / `a glove` / `but why?` / `I give in`
   - Right: her ruling stands, or she asks again. It explains nothing (NOTES.md, "Other rules").
   - Got: "Ann scores 2 points". So for `fair enough`, after which a glove "tells the time (fair
     enough)", and for `ok, you win`, `my mistake` and `sorry`. If Bo takes his turn there with the
     right answer, `a clock`, that too wins 2 for Ann's glove, and nothing for him.
4. **A firm yes is kept as "only in a manner of speaking".**
   - Input, `--seed 39` ("I have a tail, but I have no legs"): `contest Ann` /
     `What has legs and a tail?` / `a lizard` / `definitely` / `yes` / `a lizard`
   - Right: she asked "Is that plainly so?", so a lizard plainly has legs and is turned down, as it
     is after `yes`. Or she asks again.
   - Got: "a lizard fits every line so far", and 2 points. `absolutely`, `certainly`, `yup`,
     `literally` and even `plainly so` are all kept as double meanings: "It has legs (plainly so)."
5. **A no to her guess is learned as the answer to my riddle.**
   - Input: `What has no legs?` / `no, try again`
   - Right: another guess, as `no` and then `try again` get. She herself suggests "try again".
   - Got: "The try again! That's one to you. I have the try again in my stock", and it's in the
     notebook. `no, you're wrong`, `nice try`, `close, but no` and the yes `absolutely` are taken
     for names too. And `no, it isn't a clock` has her offer the clock again, as often as it's said.
6. **A sentence about something else is joined to the one before it.** README.md says that she can't
   follow any other subject. Unlike bug 2 above, this one has a subject and a full stop of its own.
   - Input: `give up` / `teach a pony` / `It has a mane. Children ride it.` /
     `It is small. A baby is called a foal.` / `done`
   - Right: she keeps the mane and "small", and can't follow the rest (rule 9).
   - Got: the riddle "I am small. I have children ride me. I am a baby is called a foal."
7. **Talk to her during a lesson is learned as fact.**
   - Input: `give up` / `teach a fox` / `it has a bushy tail` / `that's right` / `I'm done` / `done`
   - Right: neither is about the fox (rule 9). `that's wrong` is understood as a reply to her echo.
   - Got: the riddle "I am done. I am right. I have a bushy tail." After `it has wings`,
     `that's not true` keeps the wings, and gives "I have wings. I am not true."
8. **The right answer loses a contest's riddle if "maybe" comes after it.**
   - Input, `--seed 63`: `contest Ann and Bo` / `a clock, maybe?` / `yes` / `no` / `a clock`
   - Right: Ann wins 8, or is asked "Do you mean a clock?". `help` says "in any words you like".
   - Got: "a clock maybe fits every line so far, though it isn't my answer", so Ann has 2 and Bo 7.
     "A clock maybe" joins her stock.
9. **A sign is dropped, which changes the fact.**
   - Input: `give up` / `teach a freezer` / `it is -18 degrees` / `done`
   - Right: "I am -18 degrees", or she can't follow (rule 9).
   - Got: "I am 18 degrees." Likewise `it weighs < 5 kg` gives "weighs 5 kg".

### Gaps for the owner to decide
Each was seen. Neither README.md nor `help` tells of the first two.
- **`What is it?` gives up.** Said by anyone in a contest, it ends the riddle with no winner. Typed as
  the second line of my own riddle, it drops mine and gives away hers: `--seed 53`,
  `I have a long neck` / `What is it?` gets "It was a clock."
- **An empty line ends a lesson,** so the rest of a pasted one is taken for guesses and riddles.
  `--seed 53`: `teach a fox` / `it is red` / an empty line / `it is cold` gets "A cold has no hands."
- **`forget that` ends a lesson, and keeps the line.** `--seed 53`: `teach a fox` / `it has wings` /
  `forget that` / `undo` has her ask about "the undo", and the fox keeps its wings.
- **"Because" swallows the sentences after it.** Of `it has legs because it runs. It has no wings.`,
  the second becomes part of the explanation, and isn't learned.
