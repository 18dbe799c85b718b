form { max-width: none }
.delete { margin-right: auto }
