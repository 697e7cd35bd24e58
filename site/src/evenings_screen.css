/* On a phone, the table gives each cell a line only if it has a badge somewhere, and otherwise puts
   them in narrow columns. So a first day is a badge too, though it's drawn as plain text. */
.first-day { all: unset }
