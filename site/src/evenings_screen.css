/* A badge that's drawn as plain text. `FirstDay` says why. */
.first-day { all: unset }
