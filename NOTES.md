# Notes

## Open questions
- **Should what she's taught outlast the evening?** The spec only says that it joins her stock. She
  keeps it in a file if she's given one, and touches no file otherwise.
- **Who says what's true of a thing that a player teaches or argues for?** She has no way to check,
  so she takes the player's word, unless it contradicts something that she knows for certain.
- **When is a riddle finished?** She tells it whole, so it fits one thing from the start. Another
  answer can only fit if it's new to her, or if the player shows her something new about it.

## Rules that must always hold
1. She never lies in a riddle. Every line is true of the answer, and she can explain each double
   meaning.
2. A riddle, as she tells it, fits exactly one thing that she knows.
3. If my guess fits every line that I've heard, she accepts it, even if she meant something else.
4. A wrong guess earns me a further line, which rules that guess out.
5. If my riddle fits something that she knows, she answers with something that fits.
6. What I teach her joins her stock, and never makes a line that she has told untrue.
