# The Sound of Dizzy

Describe a tumbling routine, and get a WAV of the fluid in your inner ears.
