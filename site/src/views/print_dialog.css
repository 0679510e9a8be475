.proofs {
  display: grid;
  grid-template-columns: repeat(auto-fill, minmax(118px, 1fr));
  gap: 8px;
  max-height: 52vh;
  margin: 10px 0;
  padding: 10px;
  overflow: auto;
  border-radius: var(--radius);
  background: var(--night);
}

.proofs :global(.sheet) { --weight: 1px; width: 100%; height: auto; padding: 4px }
select { width: auto }
