.note { white-space: pre-line; overflow-wrap: anywhere }
.alert, dialog p { margin-block: 0 }
