// Plans a batik workshop's day. The shop's program reports what happens and asks for work lists,
// and keeps the screen and the clock itself.
