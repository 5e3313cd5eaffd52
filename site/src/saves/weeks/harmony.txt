basket fish cabbage thistle pepper; votes pepper cabbage pepper; won pepper; trust 4 6 4; waits 1 1 0; full 2; debts snake>lion; sulks -
basket yarn drum pond flute; votes yarn pond yarn; won yarn; trust 4 9 4; waits 0 2 1; full 1; debts -; sulks -
basket cream cabbage mouse pepper; votes pepper pepper pepper; won pepper; trust 5 10 5; waits 0 0 0; full 2; debts -; sulks -
basket box haystack roof urn; votes box haystack haystack; won haystack; trust 5 10 7; waits 1 0 1; full 0; debts goat>snake; sulks -
basket fish thistle mouse pepper; votes fish pepper pepper; won pepper; trust 5 10 10; waits 2 1 0; full 1; debts -; sulks -
basket butterfly crag pond flute; votes pond crag pond; won pond; trust 4 13 9; waits 3 2 0; full 0; debts snake>lion snake>lion; sulks -
basket steak fish boot egg; votes steak - egg; won steak; trust 4 13 9; waits 0 3 1; full 3; debts snake>lion snake>lion; sulks -
basket box haystack roof hammock; votes box haystack box; won box; trust 4 16 9; waits 0 4 2; full 1; debts snake>lion; sulks -
basket cream boot cabbage pepper; votes cabbage boot cabbage; won cabbage; trust 4 18 9; waits 1 5 0; full 3; debts snake>lion snake>lion; sulks -
basket yarn crag drum flute; votes yarn crag crag; won crag; trust 4 18 11; waits 2 0 1; full 0; debts snake>lion snake>lion goat>snake; sulks -
basket steak fish cabbage pepper; votes - cabbage cabbage; won cabbage; trust 4 18 13; waits 3 0 2; full 2; debts snake>lion snake>lion goat>snake goat>snake; sulks -
basket cave haystack roof hammock; votes cave hammock hammock; won hammock; trust 3 17 16; waits 4 1 0; full 0; debts snake>lion snake>lion goat>snake; sulks lion
basket cream boot cabbage pepper; votes - pepper pepper; won pepper; trust 3 17 19; waits 5 2 0; full 1; debts snake>lion snake>lion; sulks -
basket butterfly crag drum flute; votes crag flute flute; won flute; trust 3 17 20; waits 6 3 0; full 0; debts snake>lion snake>lion snake>goat; sulks -
basket fish cabbage thistle egg; votes - egg egg; won egg; trust 3 17 20; waits 7 4 0; full 3; debts snake>lion snake>lion snake>goat snake>goat; sulks -
basket cave haystack hammock urn; votes cave cave hammock; won cave; trust 5 15 18; waits 0 5 1; full 1; debts snake>lion snake>lion snake>goat snake>goat lion>goat; sulks snake
basket fish cabbage thistle pepper; votes fish thistle -; won thistle; trust 5 15 18; waits 1 0 2; full 2; debts snake>lion snake>lion snake>goat snake>goat lion>goat; sulks -
basket butterfly yarn crag flute; votes crag crag yarn; won crag; trust 7 14 17; waits 2 0 3; full 0; debts snake>lion snake>lion snake>goat snake>goat; sulks -
basket cream cabbage mouse pepper; votes cabbage cabbage -; won cabbage; trust 9 14 17; waits 3 0 4; full 2; debts snake>lion snake>lion snake>goat snake>goat goat>lion; sulks -
basket box roof hammock urn; votes box box hammock; won box; trust 12 14 17; waits 0 1 5; full 0; debts snake>lion snake>lion snake>goat snake>goat; sulks -
basket fish cabbage egg pepper; votes fish egg fish; won fish; trust 12 17 17; waits 0 2 6; full 2; debts snake>lion snake>goat snake>goat; sulks -
basket butterfly crag pond flute; votes - pond pond; won pond; trust 12 17 20; waits 1 0 7; full 0; debts snake>lion snake>goat; sulks -
basket fish cream thistle egg; votes fish thistle fish; won fish; trust 12 20 20; waits 0 1 8; full 2; debts snake>goat; sulks -
basket cave haystack hammock urn; votes cave haystack haystack; won haystack; trust 12 20 20; waits 1 0 9; full 0; debts -; sulks -
basket fish cream boot mouse; votes fish fish mouse; won fish; trust 14 20 20; waits 0 1 10; full 2; debts lion>goat; sulks -
basket yarn crag drum pond; votes yarn - yarn; won yarn; trust 14 20 20; waits 0 2 11; full 1; debts lion>goat lion>snake; sulks -
basket cream boot cabbage egg; votes cabbage cabbage egg; won cabbage; trust 17 19 19; waits 1 0 12; full 3; debts lion>snake; sulks snake
basket box haystack hammock urn; votes box box urn; won box; trust 19 19 19; waits 0 1 13; full 1; debts lion>snake lion>goat; sulks -
