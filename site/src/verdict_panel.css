.verdicts p { margin: 0 }
