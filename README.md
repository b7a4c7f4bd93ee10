# Plywood Cutting Layout
A full-screen terminal program that lays out parts on sheets of plywood, and finds an order of
edge-to-edge saw cuts.
