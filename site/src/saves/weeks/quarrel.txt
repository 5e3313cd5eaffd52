basket fish cream boot mouse; votes cream cream mouse; won cream; trust 6 3 3; waits 0 1 1; full 2; debts lion>goat; sulks snake
basket butterfly yarn drum pond; votes drum drum butterfly; won drum; trust 9 1 1; waits 1 0 2; full 0; debts -; sulks snake
basket steak cream boot pepper; votes steak boot pepper; won pepper; trust 9 1 1; waits 2 1 0; full 1; debts -; sulks -
basket box cave roof hammock; votes box roof box; won box; trust 7 2 0; waits 0 2 1; full 0; debts lion>snake; sulks goat
basket steak thistle egg pepper; votes egg - egg; won egg; trust 7 2 0; waits 0 3 0; full 3; debts lion>snake; sulks -
basket yarn drum pond flute; votes flute yarn flute; won flute; trust 6 5 0; waits 1 4 0; full 2; debts -; sulks goat
basket fish cream boot mouse; votes fish - fish; won fish; trust 6 5 0; waits 0 5 0; full 4; debts -; sulks goat
basket box haystack roof urn; votes urn roof urn; won urn; trust 4 5 0; waits 0 6 0; full 2; debts -; sulks goat
basket steak fish boot mouse; votes steak - mouse; won steak; trust 4 5 0; waits 0 7 1; full 5; debts -; sulks -
basket butterfly yarn crag flute; votes yarn - flute; won flute; trust 4 4 0; waits 1 8 0; full 4; debts -; sulks lion
basket fish cabbage mouse pepper; votes fish fish pepper; won fish; trust 6 4 0; waits 0 9 1; full 6; debts lion>goat; sulks -
basket box cave haystack urn; votes box cave urn; won cave; trust 6 4 0; waits 1 0 2; full 4; debts lion>goat; sulks snake
basket steak boot egg pepper; votes boot boot -; won boot; trust 8 3 0; waits 2 0 3; full 6; debts -; sulks -
basket yarn crag drum pond; votes yarn drum pond; won pond; trust 8 1 0; waits 3 1 0; full 4; debts -; sulks lion
basket steak boot mouse pepper; votes steak - pepper; won steak; trust 7 0 0; waits 0 2 1; full 6; debts -; sulks -
basket box cave haystack urn; votes box haystack urn; won haystack; trust 7 0 0; waits 1 0 2; full 4; debts -; sulks -
basket steak cream boot pepper; votes steak cream cream; won cream; trust 7 0 2; waits 2 0 3; full 5; debts goat>snake; sulks -
basket yarn crag drum pond; votes - drum yarn; won yarn; trust 7 0 2; waits 3 1 0; full 4; debts goat>snake; sulks -
basket fish cream cabbage mouse; votes cream mouse mouse; won mouse; trust 5 0 5; waits 4 2 0; full 6; debts -; sulks lion
basket cave haystack roof hammock; votes cave haystack hammock; won cave; trust 5 0 5; waits 0 3 1; full 4; debts -; sulks snake
basket fish cabbage egg pepper; votes fish cabbage -; won cabbage; trust 4 0 5; waits 1 0 2; full 6; debts -; sulks lion
basket butterfly yarn drum flute; votes yarn flute flute; won flute; trust 3 0 7; waits 2 1 0; full 5; debts snake>goat; sulks lion
basket cream thistle egg pepper; votes - thistle pepper; won thistle; trust 3 0 7; waits 3 0 1; full 6; debts snake>goat; sulks lion
basket box cave roof urn; votes box cave box; won box; trust 2 0 6; waits 0 1 0; full 4; debts snake>goat; sulks goat
basket steak fish boot egg; votes fish - fish; won fish; trust 2 0 6; waits 0 2 0; full 6; debts snake>goat; sulks -
basket butterfly yarn crag flute; votes butterfly crag flute; won crag; trust 2 0 6; waits 1 0 1; full 3; debts snake>goat; sulks -
basket fish boot thistle pepper; votes pepper - pepper; won pepper; trust 2 0 6; waits 0 1 0; full 4; debts snake>goat; sulks -
basket cave haystack hammock urn; votes hammock hammock urn; won hammock; trust 2 0 6; waits 0 0 1; full 2; debts snake>goat; sulks -
