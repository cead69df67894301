// Encodes exact fractions as keys whose byte order is their numerical order.

pub module
