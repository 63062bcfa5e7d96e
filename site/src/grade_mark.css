.grade-mark {
  display: inline-block;
  flex: none;
  width: 15px;
  height: 15px;
  box-sizing: border-box;
  border: 1.5px solid var(--tone);
  border-radius: 50%;
  background: conic-gradient(var(--tone) var(--left), var(--card) 0);
  print-color-adjust: exact;
}

[data-grade="as_new"] { --left: 100%; --tone: var(--sound) }
[data-grade="good"] { --left: 75%; --tone: var(--sound) }
[data-grade="fair"] { --left: 50%; --tone: var(--middling) }
[data-grade="worn"] { --left: 25%; --tone: var(--tired) }
[data-grade="worn_out"] { --left: 0%; --tone: var(--tired); border-width: 2.5px }
[data-grade="skipped"] { --left: 0%; --tone: var(--muted-foreground); border-style: dashed }

.grade-label { display: inline-flex; align-items: center; gap: 0.45em; white-space: nowrap }
