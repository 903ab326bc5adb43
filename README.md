# livesignals

A collector for reactive values. It keeps whatever can still change something visible, and freezes
formulas whose inputs can never change again.
