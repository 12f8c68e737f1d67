# Lemon meringue pie
Makes 1 pie

Crush [200 g ginger biscuits] with [90 g butter, melted]. Press into a 23 cm tin, and bake for 10 minutes at 180°C to make the {crust}.

Separate [4 eggs] into {yolks} and {whites}.

Weigh out [300 g caster sugar, divided].

Simmer the {yolks}, a third of the [caster sugar], [40 g cornflour], [250 ml water] and [the juice of 3 lemons]. Beat in [30 g butter] to finish the {curd}.

Whip the {whites} with the remaining [caster sugar] to a glossy {meringue}.

Fill the {crust} with the {curd}, and pile on three quarters of the {meringue}. Bake for 18 minutes.

> Some of the meringue is left over, so it's underlined. Delete "three quarters of" to use it all.
