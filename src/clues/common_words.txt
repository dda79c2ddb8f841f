a about actually after afternoon again ago all almost already also always am an and another any
anybody anymore anyone anything anyway are aren't around as ask at away back bad be because been
before being best better bit both brilliant broke broken but by came can can't cannot check cheers
come comes coming cool could couldn't day did didn't do does doesn't doing don't done down each
either else error even ever every everyone everything fine first fix fixed fixes folks for from get
getting give go goes going gone good got great guys had has hasn't have haven't having he hello help
her here hey hi him his hmm how i i'd i'll i'm i've idea if in into is isn't issue it it'll its just
keep know last later let like lol look lot made make many may maybe me might mine minute moment more
morning most much must my need never new newer next nice nicer no nope not nothing now of off oh ok
okay old older on once one only or other our out over perfect please pls problem put quick quicker
really right said same say sec second see seem she should since so some somebody someone something
soon sooner sorry still sure take tell than thank that the their them then there these they they're
thing think this those though through thx time to today too tried try two under until up us use used
using very want was wasn't way we we'll we're we've welcome well went were what when where which
while who why will with without won't work would wouldn't wrong yeah yep yes yesterday yet you
you'll you're you've your yours
