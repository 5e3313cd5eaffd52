basket fish cream cabbage egg; votes fish cabbage fish; won fish; trust 4 6 4; waits 0 1 1; full 3; debts lion>snake; sulks -
basket yarn crag pond flute; votes flute flute pond; won flute; trust 4 6 4; waits 0 0 2; full 2; debts lion>snake; sulks -
basket cream cabbage egg pepper; votes cream cabbage cabbage; won cabbage; trust 4 6 6; waits 1 0 3; full 4; debts lion>snake goat>snake; sulks -
basket cave haystack hammock urn; votes haystack haystack hammock; won haystack; trust 6 6 6; waits 2 0 4; full 2; debts lion>snake goat>snake goat>lion; sulks -
basket steak fish thistle egg; votes egg fish egg; won egg; trust 6 9 6; waits 3 1 0; full 5; debts goat>snake goat>lion; sulks -
basket yarn crag drum pond; votes yarn - pond; won yarn; trust 6 9 6; waits 0 2 1; full 4; debts goat>snake goat>lion; sulks -
basket steak cream boot egg; votes steak egg egg; won egg; trust 4 7 8; waits 1 3 0; full 6; debts goat>lion; sulks lion
basket box cave haystack urn; votes box box urn; won box; trust 7 7 8; waits 0 4 1; full 4; debts -; sulks -
basket cream boot cabbage pepper; votes cream cabbage pepper; won cabbage; trust 7 7 8; waits 1 0 2; full 6; debts -; sulks -
basket yarn drum pond flute; votes drum drum -; won drum; trust 9 7 8; waits 2 0 3; full 4; debts goat>lion; sulks -
basket fish boot mouse pepper; votes pepper pepper mouse; won pepper; trust 12 7 8; waits 0 1 4; full 5; debts -; sulks -
basket box cave roof urn; votes roof roof urn; won roof; trust 16 6 7; waits 1 0 5; full 3; debts goat>lion goat>lion; sulks snake
basket fish boot thistle pepper; votes fish thistle -; won fish; trust 16 6 7; waits 0 1 6; full 5; debts goat>lion goat>lion; sulks -
basket yarn crag pond flute; votes yarn yarn flute; won yarn; trust 19 6 7; waits 0 2 7; full 4; debts goat>lion; sulks -
basket steak cream cabbage egg; votes - cream cream; won cream; trust 19 6 9; waits 1 0 8; full 5; debts goat>lion goat>snake; sulks -
basket box cave roof hammock; votes box box hammock; won box; trust 20 6 9; waits 0 1 9; full 3; debts goat>snake; sulks -
basket steak fish boot mouse; votes steak steak mouse; won steak; trust 20 6 9; waits 0 2 10; full 6; debts goat>snake lion>goat lion>goat; sulks -
basket butterfly yarn drum pond; votes yarn drum -; won drum; trust 20 6 9; waits 1 0 11; full 4; debts goat>snake lion>goat lion>goat; sulks -
basket fish boot egg pepper; votes fish pepper pepper; won pepper; trust 20 6 12; waits 2 1 0; full 5; debts lion>goat lion>goat; sulks -
basket box cave haystack urn; votes cave urn urn; won urn; trust 19 5 16; waits 3 2 0; full 3; debts lion>goat lion>goat snake>goat snake>goat; sulks lion
basket fish cream cabbage egg; votes - egg egg; won egg; trust 19 5 16; waits 4 0 0; full 6; debts lion>goat lion>goat snake>goat snake>goat; sulks -
basket butterfly crag drum flute; votes crag crag flute; won crag; trust 20 5 16; waits 5 0 1; full 3; debts lion>goat snake>goat snake>goat; sulks -
basket fish cream cabbage mouse; votes cream - cabbage; won cream; trust 20 5 16; waits 0 1 2; full 4; debts lion>goat snake>goat snake>goat; sulks -
basket box haystack hammock urn; votes hammock haystack hammock; won hammock; trust 19 7 15; waits 1 2 0; full 2; debts lion>goat snake>goat snake>goat snake>lion; sulks goat
basket fish cream boot mouse; votes fish - fish; won fish; trust 19 7 15; waits 0 3 0; full 4; debts lion>goat snake>goat snake>goat snake>lion; sulks -
basket butterfly crag drum flute; votes butterfly butterfly -; won butterfly; trust 20 7 15; waits 0 4 1; full 1; debts lion>goat snake>goat snake>goat snake>lion lion>goat lion>goat; sulks -
basket fish cream boot pepper; votes cream pepper cream; won cream; trust 19 10 14; waits 0 5 2; full 2; debts lion>goat snake>goat snake>goat lion>goat lion>goat; sulks goat
basket box cave haystack hammock; votes cave haystack cave; won cave; trust 19 14 14; waits 0 6 3; full 0; debts lion>goat snake>goat snake>goat lion>goat lion>goat lion>snake lion>snake; sulks -
