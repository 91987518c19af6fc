// What a bill adds up and a price list prices: a finished label such as "100 mm tile", in a unit.
// One material of the rules may come to several products, and several materials to the same one.
pub data Product { label: Text, unit: Text }

pub Product is Ordered
