cue 1 set 1 @ 30 cue-only
cue 2 set 2 @ 80
