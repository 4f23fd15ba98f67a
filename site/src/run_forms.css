fieldset { min-width: 0; padding: 0; border: 0 }
select { width: 100%; min-width: 0 }
