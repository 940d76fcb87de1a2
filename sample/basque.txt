# The Lantern of Orra, in Basque.

[elder.0]
< Wake up, {name 0}!{pause 30}{line}The lighthouse is dark.
> {name 0}, esna zaitez!{pause 30} Itsasargia ilunpean geratu da.

[elder.1]
< Take {name 1} with you.{line}Good luck!
> Eraman ezazu {name 1} zurekin. Zorte on!

[elder.2]
< Good luck!
> Zorte on!

[shop.0]
< Welcome!{pause 15} Need some oil?
> Ongi etorri Begoñaren dendara!{pause 15} Olio pixka bat behar duzu?

[shop.1]
< Need some oil?
> Olio gehiago behar al duzu?

[shop.2]
< You can't afford it.
> Ez daukazu hori erosteko adina diru.

[shop.3]
< You can't afford it.
> Ez daukazu hori erosteko adina diru.

[keeper.0]
< Who's there?{pause 60}{box}Oh, {name 0} and {name 1}.
> Nor dabil hor?{pause 60}{box}A, {name 0} eta {name 1} zarete.

[keeper.1]
< The storm took the flame.{line}Light it before the boats{line}come home!
> Ekaitzak sugarra itzali du.
> Piztu ezazue berriro, arrantzaleen ontziak portura itzuli baino lehen!

[keeper.2]
< Thank you, {name 0}.
> Mila esker, {name 0}.
