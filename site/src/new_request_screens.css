/* The button to send has a colleague's name in it, which may be one long word. */
form > button { max-width: 100%; height: auto; white-space: normal }
