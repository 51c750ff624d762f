greet 2
2 My window has an adequate view of a wall.
3 I am told my waltz is nearly adequate.
4 I have duly read every mystery in the library.
send
greet 2
2 Anyway, I was a small child, all knees, and I never stopped dancing, even in the bath!
3 Anyway, I do love a murder, though honestly, only in books, and I never peep at the end.
send
greet 3
2 Green is an adequate colour and you would suit it.
3 I duly confess that I have been practising the foxtrot alone.
4 One is not an adequate number for it.
5 Is there adequate room in your life for moths?
send
greet 3
2 Anyway, my birthday is in June, and I should like a detective!
3 Anyway, moths are only butterflies on the late shift, honestly.
send
greet 4
2 Breakfast is one adequate egg and a murder mystery.
3 I keep forty moths in an adequate shoebox under the bed.
4 I have duly named the best of them after you.
5 She is a good deal more than adequate.
send
greet 4
2 Anyway, I have no cat, but a moth visits, and I call him Inspector!
3 Anyway, he dances round the lamp, and honestly, so do I.
4 Anyway, we both wish, rather, that you were here!
send
greet 5
2 I am afraid of not being adequate when you see me.
3 I shall wear an adequate hat and carry a detective novel.
4 If there is adequate floor I should like one waltz.
5 I have duly chalked out the steps for two.
cut 6
send
greet 5
2 Anyway, it looks like rain, and for once, I do not mind!
3 Anyway, bring the moths, and honestly, bring your dancing shoes too.
send
