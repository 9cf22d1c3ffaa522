# Notes

There are no open questions about the spec. "I" below is the player.

## Rules that must always hold
1. She never lies in a riddle. Every line is true of the answer, and she can explain each double
   meaning. Nothing that I teach her or take back makes a line that she has told untrue.
2. A riddle is finished once she has told all of its lines, which outside a contest is at once. From
   then on it fits exactly one thing that she knows, whenever she tells any of it.
3. If my guess fits every line that I've heard, she accepts it, even if she meant something else. A
   line that she hasn't told never counts against a guess, and nothing that she asks or objects
   gives it away.
4. A wrong guess earns me a further line, which rules that guess out by the name that I used.
5. My question never ends a riddle, scores or teaches her anything, and her yes or no agrees with
   the line that she adds.
6. Points go only to the climber whose guess earned them, once, and are never taken away.
7. If my riddle fits something that she knows, she answers with something that fits.
8. What I teach her joins her stock, and what I tell her of one thing never changes what she knows
   of another. A line that I take back leaves no trace.
9. Every line that she makes of a thing follows from what I said of that thing. She never learns, or
   solves by, the opposite of what I denied, and what I said is only sometimes so never becomes a
   line in her riddle.
10. A reply that she can't take as a reason, an answer or a name scores nothing, and leaves her
    stock and notebook as they were.

## Other rules
These are the ones that neither SPEC.md nor README.md gives.

### Her riddles
- She passes over a thing that she can't tell from another, and uses each of the rest before she
  repeats one. One time in three, she starts with the things that she's been taught.
- She won't count on a near word of either thing's to tell two apart, so "small and round" gets no
  riddle while she knows a coin. To judge a guess by such a word, she asks.
- If a lesson gives a finished riddle a second answer, she adds a line that rules it out when she
  next tells any of the riddle, and says so. That's on "again", a hint, an earned line or a
  question's line.
- Asking for a new riddle, or leaving, gives away the open one's answer. Teaching her or asking her
  a riddle leaves it open. She won't explain anything while it's open.

### Guesses and arguments
- A denial is meant literally, so a saw, which only bites in a manner of speaking, fits "I never
  bite".
- If no fresh property rules out a wrong guess, the further line is about a letter in her name for
  the answer. That's usual for a guess that's new to her. A later guess is only held to that line by
  her own name for it.
- Failing that, the line says "I am not" the guess. It has my name for it, such as "a violin", or
  hers if mine was only a plural or a near miss. If the two are close, as a bird is to a raven, she
  only says that the answer is not named that.
- A close name is accepted whenever the thing that it's close to fits, whatever its own letters.
  That holds even if it was turned down before a lesson made that thing fit.
- A new thing that's guessed joins her stock only if it fits. If I can't answer her questions about
  it, there's no verdict and no further line.
- In an argument she gives way on something that she only presumed, as well as to a double meaning.
- A reason needs a word after its opening, or two after "its" or "their". Any name that means just
  the same as the guess's may open it, and so may its plural.

### My questions
- She answers by all that she now knows, including a lesson that I gave while the riddle was open.
  But she keeps to a line that she has told or is holding back, so after "I never clap", a double
  meaning that I teach her doesn't make it a yes.
- She says that she can't answer in the same words whatever the reason, so as to give nothing away.
- A question that opens with "doesn't it", "isn't it" or the like is one with "not" in it.
- A word that may name a thing or a material, as in "is it water?", is a guess until she knows of a
  thing that is so.

### Contests
- A climber's name has letters or digits, and no mark inside it but a hyphen, an apostrophe, a stop
  or an underscore. A comma and an "and" together part two names, as in "Ann, Bo, and Cy".
- While a riddle is open, she says whose turn it is after everything that she's asked.
- A pass takes a turn even if she has no hint left. Between riddles, it takes none.
- A climber who loses an argument may try again, until the next turn is taken.
- A line that she makes up repeats no part of one that she has yet to tell. An untold line is told
  whole even if a question has brought out half of it, and a clue that's told twice is only asked
  about, argued and explained once.
- Between riddles, "score" names the riddle that has just ended. If nobody has scored, all tie.
- Her own talk has "points" only for scores.
- If "riddle" ends the last riddle, she names the winner, and then tells an ordinary riddle, whole.
- At goodnight, a contest's riddle counts as solved only if her own answer was named.

### My riddles
- A thing that fits my own words comes before one that fits near words. She describes her guess in
  the words in which she knows it.
- A hedge, even "rarely", points her to things that do it. For a choice such as "black or white",
  she looks for a thing that can be either.
- Any run of her ways to say no is one no. Denying her guess, as in "not a clock", is one of them,
  but only for the guess that she has just made.

### What she learns
- She takes my word for what's true of a thing, and doesn't ask before she keeps it, unless it goes
  against something that she's sure of. Then she keeps what she knew, and says so. That covers a
  hedge of what she's sure of, and a fact in other words where her lore says that one follows from
  the other, as with "made of iron" and "not made of metal".
- Where she already knew a property in another sense, such as a double meaning or "sometimes", she
  leaves it out of her echo, and says that she'll keep to that.
- A hedge counts wherever she learns: in a lesson or its brackets, an answer or anywhere in its
  explanation, an argument, or a riddle that beats her. It outweighs a double meaning that's given
  with it. But a bare "maybe" means "no idea".
- An explanation that only denies the point or explains nothing, such as "not at all" or "as if", is
  no double meaning. She asks again, or in a lesson can't follow the line. She also asks again if
  the explanation of a yes or a no opens with "not", "only", "but", "some" or a condition, or that
  of a no with a word such as "in".
- A "but" that I teach her of one thing can turn up in her riddles about another, and in "about", if
  she already knows both halves of that one.
- "About" leaves out what a thing lacks, unless that's half of a contradiction, or the thing that
  it's close to has it. So she says that a lamp never burns, since a lantern does.
- Taking a line back passes over any later one that taught her nothing. She doesn't go back to
  those, so one that she refused stays refused.
- In a lesson's sentence about "they", "their" and "themselves" are taken to mean the thing. If a
  sentence's "they" may be something else, she quotes it as "those".
- A name of more than five words besides its article is taken for a sentence. A new name with no
  article gets "the".

### Breaking off
- Any command, such as "hint", "help", "score" or "pass", ends a lesson or a question as "never
  mind" does. The lesson's lines can then only be forgotten. When she asks "Do you mean ...?",
  "wrong" is a no.
- With no question waiting, "never mind", "nevermind", "cancel", "stop" and "forget it" only get a
  reminder of how things stand.

### The notebook
- A notebook that can't be read stops her from starting. A lesson that can't be saved lasts the
  evening.
- Forgetting a thing takes any of its names. Until then its lessons stay as she wrote them, even if
  she misread them.
- Two evenings that share a notebook see each other's lessons when they next start. Where those
  disagree on one property, it's as if she had been told them in the order in which they were
  written. Two spellings, such as "a tine" and "tines", count as near words.
- If two evenings each write the same line, and one takes it back, the other's stays. A notebook
  whose only line is taken back is left empty, and isn't removed.
