# What she knows to begin with
These files are built into the program. A line that starts with `#` is a comment.

**things.txt** has a thing on each line. A heading such as `[animals, beasts]` puts the things below
it in those groups.

    an ice axe: ice ax ~ axe, ax

- A name after the colon means just the same thing. Add it to the list in src/keeper.tests too.
- A name after the `~` is only close: a kind, a young one, a relative or a broader word. It's a
  thing that's new to her, but it wins as a guess. When in doubt, put a name here.

**has.txt, does.txt and is.txt** list properties, worded as they'd follow "I". Other wordings come
after a `|`. She'll use the first in place of a player's own, so they have to mean just the same,
affirmed or denied, and of any thing. Add them to the list in src/lore.tests too. The lines below a
property say what has it. A later line overrules an earlier one, and `*beasts` stands for a group.

    have teeth | am not toothless
      narrower: have fangs, have tusks
      near: chew | munch
      plainly: *beasts, snake
      sometimes: fish
      except: hen
      comb: the prongs of a comb are called its teeth
      no others

- `narrower`, `broader` and `near` list words that point to the property in a player's riddle, but
  that she learns as they're said. The property follows from what's narrower, and what's broader
  follows from it, so she won't be told one and the opposite of the other.
- `plainly` is for what's literally so, and a line that starts with a thing gives a double meaning.
- `sometimes` is for whatever could be argued either way. She makes no clue of it, and lets a guess
  pass on it. When in doubt, put a thing here.
- She presumes that anything unlisted lacks the property, but only says so in a riddle if the list
  ends with `no others`. So check each such list when you add a thing.

**contradictions.txt** has a clue, a colon, and the clues that seem to go against it, between `|`s.
She uses a pair for any thing of which both halves are true.
