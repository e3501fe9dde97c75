# headword: its other spellings
love: loue, luv
finds: findes
brief: breefe
hours: houres
weeks: weekes
