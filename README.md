# kinetics

A library that plays out chemical reactions one random event at a time, for a Rust program to call.
