// How the recipes of several test files begin.
pub const whisk_sauce = `Whisk [2 cups milk] into {3 cups of sauce}.`

// These have a yield line, for the page.
pub const melt_spoons = "Serves 4\nMelt [4 tbsp butter, divided]."
pub const simmer_tomatoes = "Serves 4\nSimmer [3 cups tomatoes] down to \{2 cups of sauce}."
pub const simmer_stock = "Serves 4\nSimmer [2 cups stock] to make \{2 cups of sauce}."
