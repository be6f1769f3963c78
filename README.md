# trains

Reads a sketch of railway tracks, and finds routes, reversals and the places where long trains can pass.
