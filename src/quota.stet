// How much one carrier can make the server save.
