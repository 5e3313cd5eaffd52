basket steak cabbage mouse pepper; votes steak cabbage cabbage; won cabbage; trust 4 4 6; waits 1 0 1; full 3; debts goat>snake; sulks -
basket butterfly yarn drum pond; votes butterfly yarn yarn; won yarn; trust 4 4 8; waits 2 0 2; full 2; debts goat>snake goat>snake; sulks -
basket fish boot thistle pepper; votes fish thistle fish; won fish; trust 4 6 8; waits 0 1 3; full 4; debts goat>snake goat>snake lion>snake; sulks -
basket box roof hammock urn; votes urn roof hammock; won hammock; trust 4 5 8; waits 1 2 0; full 2; debts goat>snake goat>snake lion>snake; sulks lion
basket steak fish cabbage mouse; votes - mouse mouse; won mouse; trust 4 5 11; waits 2 3 0; full 4; debts goat>snake lion>snake; sulks -
basket butterfly crag drum flute; votes - butterfly butterfly; won butterfly; trust 4 5 15; waits 3 4 0; full 1; debts goat>snake lion>snake snake>goat snake>goat; sulks -
basket steak cabbage thistle mouse; votes cabbage cabbage cabbage; won cabbage; trust 5 6 16; waits 0 0 0; full 3; debts goat>snake lion>snake snake>goat snake>goat; sulks -
basket box cave roof urn; votes box cave box; won box; trust 4 9 15; waits 1 1 0; full 1; debts goat>snake snake>goat snake>goat; sulks goat
basket steak cream cabbage mouse; votes steak - mouse; won steak; trust 4 9 15; waits 0 2 1; full 4; debts goat>snake snake>goat snake>goat; sulks -
basket yarn drum pond flute; votes yarn pond pond; won pond; trust 2 7 18; waits 1 3 0; full 2; debts snake>goat snake>goat; sulks lion
basket cream boot cabbage pepper; votes cream - pepper; won cream; trust 2 7 18; waits 0 4 1; full 3; debts snake>goat snake>goat; sulks -
basket box haystack hammock urn; votes box box hammock; won box; trust 4 7 18; waits 0 5 2; full 1; debts snake>goat snake>goat lion>goat; sulks -
basket fish cabbage thistle mouse; votes fish cabbage fish; won fish; trust 4 9 18; waits 0 6 3; full 3; debts snake>goat snake>goat lion>goat lion>snake; sulks -
basket butterfly drum pond flute; votes flute drum flute; won flute; trust 4 12 18; waits 1 7 0; full 2; debts snake>goat snake>goat lion>goat; sulks -
basket fish cream cabbage egg; votes egg - egg; won egg; trust 4 14 18; waits 2 8 0; full 5; debts snake>goat snake>goat lion>goat snake>lion; sulks -
basket cave haystack hammock urn; votes hammock cave hammock; won hammock; trust 4 16 18; waits 3 9 0; full 3; debts snake>goat snake>goat lion>goat snake>lion snake>lion; sulks -
basket fish cabbage thistle mouse; votes cabbage cabbage cabbage; won cabbage; trust 5 17 19; waits 0 0 0; full 5; debts snake>goat snake>goat lion>goat snake>lion snake>lion; sulks -
basket yarn drum pond flute; votes - flute flute; won flute; trust 5 17 19; waits 1 0 0; full 4; debts snake>goat snake>goat lion>goat snake>lion snake>lion; sulks -
basket fish cream boot pepper; votes boot boot pepper; won boot; trust 7 14 16; waits 2 0 1; full 6; debts snake>goat snake>goat snake>lion snake>lion; sulks snake
basket box roof hammock urn; votes hammock roof roof; won roof; trust 5 12 19; waits 3 0 2; full 4; debts snake>goat snake>lion snake>lion; sulks lion snake
basket steak thistle egg mouse; votes - thistle -; won thistle; trust 5 12 19; waits 4 0 3; full 5; debts snake>goat snake>lion snake>lion; sulks -
basket butterfly yarn drum pond; votes - drum drum; won drum; trust 5 12 20; waits 5 0 4; full 3; debts snake>goat snake>lion snake>lion goat>snake goat>snake; sulks -
basket cream cabbage thistle pepper; votes cabbage cabbage cabbage; won cabbage; trust 6 13 20; waits 0 0 0; full 5; debts snake>goat snake>lion snake>lion goat>snake goat>snake; sulks -
basket cave haystack hammock urn; votes cave urn urn; won urn; trust 6 13 20; waits 1 1 0; full 3; debts snake>goat snake>lion snake>lion goat>snake goat>snake snake>goat snake>goat; sulks -
basket steak cream boot pepper; votes steak cream cream; won cream; trust 6 13 20; waits 2 0 1; full 4; debts snake>lion snake>lion goat>snake goat>snake snake>goat snake>goat; sulks -
basket butterfly yarn drum pond; votes - yarn yarn; won yarn; trust 6 13 20; waits 3 0 2; full 3; debts snake>lion snake>lion goat>snake goat>snake snake>goat; sulks -
basket fish boot egg mouse; votes egg egg mouse; won egg; trust 6 13 20; waits 0 0 3; full 6; debts snake>lion snake>lion goat>snake goat>snake snake>goat; sulks -
basket cave haystack roof hammock; votes cave haystack cave; won cave; trust 6 17 20; waits 0 1 4; full 4; debts snake>lion snake>lion goat>snake goat>snake snake>goat lion>snake lion>snake; sulks -
