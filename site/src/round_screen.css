.frame { width: 100%; max-width: 40rem; margin-inline: auto }
.legs { margin: 0; padding-inline-start: 1.4rem; list-style: decimal }
.legs li { padding-block: .2rem }
.legs li::marker { font-weight: 700 }
.legs small { float: inline-end }
