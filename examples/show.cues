# Channel 1 is the front wash, and 2 is the window.
cue 1: Preset
  1 @ 50
cue 2: Sunrise
cue 3: Noon
  1 @ full
cue 4 block: Act two
