.guide { width: min(620px, 94vw); max-width: none }
ol { display: grid; gap: 8px; padding-inline-start: 1.3em }
li, p { line-height: 1.4 }
footer { display: flex; justify-content: end }
